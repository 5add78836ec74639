// Experiments on a woodlouse and its twin, which is treated differently in just one way. Nothing
// calls them. They're here for the prover, which shows that each comes out true whatever it's
// given. They use the body's real methods, so they hold however those are written.
import ../rules/comfort
import ../rules/mind { Roll }
import ../rules/patches { Patch }
import ../rules/senses { Senses, Spots }
import ../rules/water { Water }
import ./air
import ./louse { Louse }
import ./pen
import ./puddles

// A woodlouse is handed the whole floor and all of the water, including what's in far-off cloths.
pub data Surroundings { spots: Spots, supply: Water }

// In two rooms that are only alike close by, it ends the tick the same in every way.
pub fn is_blind_to_the_far_side(
  louse: Louse,
  take one: Surroundings,
  take other: Surroundings,
  roll: Roll,
  whim: F32,
) -> ProofOnly<Bool> {
  proved require senses.are_alike_near(
    one.spots,
    other.spots,
    pen.column_at(louse.at),
    pen.row_at(louse.at),
  )
  proved require louse.needs(one.supply) == louse.needs(other.supply)
  claim result

  var first = copy louse, twin = copy louse
  first.live(one.spots, edit one.supply, roll, whim)
  twin.live(other.spots, edit other.supply, roll, whim)
  proof_only(identical(first, twin) and first.needs(one.supply) == twin.needs(other.supply))
}

// Nor can news of a far shelter get into a patch's own damp or wetness.
pub proof fn a_patch_tells_only_of_its_own_water(one: Water, other: Water, patch: Patch) {
  require one.held(water.air(patch)) == other.held(water.air(patch))
  require one.held(water.puddle(patch)) == other.held(water.puddle(patch))
  claim air.damp(one, patch) == air.damp(other, patch)
  claim puddles.is_wet(one, patch) == puddles.is_wet(other, patch)
}

// With more neighbors, whether or not any is on top of it, one that's no drier ends the tick no
// drier, and is still asleep if the lonelier one is. Then they're again alike in all else, so the
// same goes for the next tick.
pub fn is_no_worse_in_company(
  lonely: Louse,
  snug: Louse,
  spots: Spots,
  take less: Water,
  take more: Water,
  roll: Roll,
  whim: F32,
) -> ProofOnly<Bool> {
  proved require differ_only_in_company(lonely, snug) and snug.touching >= lonely.touching
  proved require snug.needs(more).water >= lonely.needs(less).water
  claim result

  proof comfort.neighbors_never_harm(lonely.sense(spots).here, lonely.touching, snug.touching)

  // Neighbors change nothing that it senses of the floor.
  prove snug.sense(spots) == Senses { ..lonely.sense(spots), touching: snug.touching }

  var first = copy lonely, twin = copy snug
  first.live(spots, edit less, roll, whim)
  twin.live(spots, edit more, roll, whim)
  proof_only(
    twin.needs(more).water >= first.needs(less).water
      and (if lonely.activity == :resting and first.activity == :resting {
        differ_only_in_company(first, twin)
      })
  )
}

spec fn differ_only_in_company(one: Louse, other: Louse) -> Bool {
  identical(one, Louse { ..other, touching: one.touching, is_climbing: one.is_climbing })
}
