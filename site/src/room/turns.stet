// At each tick, every woodlouse has one turn to sense, decide, drink and eat.
import random { Rng }
import ../rules/mind { Needs, Roll }
import ../rules/senses { Spots }
import ../rules/water { Water }
import ./crumbs { Crumbs }
import ./louse { Louse, steer }
import ./pen

pub data Luck { roll: Roll, whim: F32 }

// This is told nothing of the woodlice but their number, so the dice can't be loaded against any.
pub fn roll_dice(count: Size, edit rng: Rng) -> List<Luck> {
  claim result.size == count

  List.filled_by(count, _ => Luck { roll: rng.below(mind.dice_sides), whim: rng.normal32_pair().0 })
}

pub fn take_all(
  edit lice: List<Louse>,
  dice: [Luck],
  spots: Spots,
  edit supply: Water,
  edit food: Crumbs,
  is_night: Bool,
) {
  proved require dice.size == lice.size
  proved require every i, louse in lice { louse.id == i }
  claim are_all_fair(old lice, old supply, lice, supply, spots, dice)
  claim supply.supplied == old supply.supplied
  claim before take_one(_, _, _, _, _, told_night) { told_night == is_night }

  for done, edit louse in lice {
    invariant every i in 0..done {
      is_fair(
        (old lice)[i],
        (old lice)[i].needs(old supply),
        lice[i],
        lice[i].needs(supply),
        spots,
        dice[i],
      )
    }

    invariant every i in done..lice.size {
      (old lice)[i].needs(supply) == (old lice)[i].needs(old supply)
    }

    take_one(edit louse, dice[done], spots, edit supply, edit food, is_night)
  }
}

fn take_one(
  edit louse: Louse,
  luck: Luck,
  spots: Spots,
  edit supply: Water,
  edit food: Crumbs,
  is_night: Bool,
) {
  claim is_fair(old louse, (old louse).needs(old supply), louse, louse.needs(supply), spots, luck)
  claim louse.id == old louse.id and supply.supplied == old supply.supplied

  // None takes water from a neighbor.
  claim every other: water.LouseId {
    other == louse.id or supply.held(water.body(other)) == (old supply).held(water.body(other))
  }

  // Nor from anywhere else but the puddle that it's in, or the night air.
  claim every store: water.Store {
    store == water.body(louse.id)
      or store == water.puddle(pen.patch_at(louse.at))
      or (store == water.room and is_night)
      or supply.held(store) >= (old supply).held(store)
  }

  louse.live(spots, edit supply, luck.roll, luck.whim)
  louse.drink(edit supply, is_night)
  food.feed(edit louse)
}

// ## What a turn may do

// A woodlouse dries, decides and steers just as the rules say, given what it senses and its luck.
// It gains water only by drinking, up to its fill, loses hunger only by eating, and is otherwise
// unchanged.
spec fn is_fair(was: Louse, had: Needs, now: Louse, has: Needs, spots: Spots, luck: Luck) -> Bool {
  opaque

  felt = was.sense(spots)
  needs = had.after_tick(felt)
  activity = was.footed_activity().next(needs, felt, luck.roll)
  wanted_swerve = steer(was.wanted_swerve, activity.turn(felt), luck.whim)
  identical(now, Louse {
    ..was,
    activity,
    wanted_swerve,
    darkness: felt.here.dark,
    hunger: has.hunger,
  })
    and (if activity is :drinking | :parched {
      needs.water <= has.water <= max(needs.water, mind.full_body)
    } else {
      has.water == needs.water
    })
    and (if activity == :eating { has.hunger <= needs.hunger } else { has.hunger == needs.hunger })
}

pub spec fn are_all_fair(
  before: [Louse],
  had: Water,
  after: [Louse],
  has: Water,
  spots: Spots,
  dice: [Luck],
) -> Bool {
  after.size == before.size and dice.size == before.size and every i in 0..before.size {
    after[i].id == before[i].id
      and is_fair(before[i], before[i].needs(had), after[i], after[i].needs(has), spots, dice[i])
  }
}
