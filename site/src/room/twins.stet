// Experiments on a woodlouse and its twin, which is treated differently in just one way. Nothing
// calls them. They're here for the prover, which shows that each comes out true whatever it's
// given. They use the body's real methods, so they hold however those are written.
import ../rules/mind { Roll }
import ../rules/senses { Spots }
import ../rules/water { Water }
import ./louse { Louse }
import ./pen

// A woodlouse is handed the whole floor and all of the water, including what's in far-off cloths.
pub data Surroundings { spots: Spots, supply: Water }

// In two rooms that are only alike close by, it ends the tick the same in every way.
pub fn is_blind_to_the_far_side(
  louse: Louse,
  take one: Surroundings,
  take other: Surroundings,
  roll: Roll,
  whim: F32,
) -> ProofOnly<Bool> {
  proved require senses.are_alike_near(
    one.spots,
    other.spots,
    pen.column_at(louse.at),
    pen.row_at(louse.at),
  )
  proved require louse.needs(one.supply) == louse.needs(other.supply)
  claim result

  var first = copy louse, twin = copy louse
  first.live(one.spots, edit one.supply, roll, whim)
  twin.live(other.spots, edit other.supply, roll, whim)
  proof_only(identical(first, twin) and first.needs(one.supply) == twin.needs(other.supply))
}
