import shading { vec2 }
import ../rules/comfort
import ../rules/patches
import ../rules/senses { Spot }

const facing_right = Louse { id: 4, at: vec2(81, 51), heading: 0, length: 5 }
const middling_roll = mind.dice_sides / 2
const bare_floor: Spots = List.filled(patches.count, Spot { damp: 35 })

fn watered() -> Water {
  var supply = Water()
  supply.pour(water.body(4), mind.full_body)
  supply
}

test "what a woodlouse loses goes into the air where it lies, and it loses less in company" {
  touching = each(0, 3)
  var louse = Louse { ..facing_right, touching }, supply = watered()
  louse.live(bare_floor, edit supply, middling_roll, 0)
  lost = comfort.drying(Spot { damp: 35 }, touching)
  expect supply.held(water.body(4)) == mind.full_body - lost
  expect supply.held(water.air(patches.at(32, 20))) == lost
}

test "a hungry woodlouse veers toward a smell on its right" {
  var spots = bare_floor
  pen.each_patch(vec2(0, 52.5), pen.size, patch => spots[patch].scent = 50)
  var louse = Louse { ..facing_right, hunger: mind.hungry_at }
  var supply = watered()
  louse.live(spots, edit supply, middling_roll, 0)
  for _ in 0..30 { louse.walk(1.0 / 60.0) }
  expect louse.at.y > 52
}

test "it veers toward what it's after, on either side and whichever way it's facing" {
  (activity, lure) = each(
    (Activity.wandering, Spot { dark: 92, damp: 85 }),
    (Activity.foraging, Spot { scent: 50 }),
    (Activity.seeking_water, Spot { is_wet: true }),
  )

  hunger = if activity == :foraging { mind.hungry_at } else { 0 }
  for eighth in 0..8 {
    for side in [F32(-1), 1] {
      var louse = Louse {
        ..facing_right,
        at: pen.middle_of(patches.at(32, 20)),
        heading: F32(eighth) * tau / 8,
        hunger,
      }

      spots: Spots = List.filled_by(patches.count, patch => {
        is_on_side = louse.forward().cross(pen.middle_of(patch) - louse.at) * side > 1
        if is_on_side { lure } else { Spot {} }
      })

      var supply = Water()
      supply.pour(
        water.body(4),
        if activity == :seeking_water { mind.thirsty_below } else { mind.full_body },
      )
      louse.live(spots, edit supply, middling_roll, 0)
      expect louse.activity == activity and louse.wanted_swerve * side > 1
    }
  }
}

test "it doesn't lie down on another's back" {
  snug: Spots = List.filled(patches.count, Spot { dark: 95, damp: 90 })
  var louse = Louse { ..facing_right, touching: 4, is_climbing: true }
  var supply = watered()
  for _ in 0..100 {
    louse.live(snug, edit supply, 0, 0)
    expect louse.activity.is_walking()
  }
}

test "it drinks from the puddle that it stands in, until it's full" {
  var supply = Water()
  puddle = water.puddle(patches.at(32, 20))
  supply.pour(puddle, 100 * water.microliter)
  facing_right.drink(edit supply, false)
  expect supply.held(water.body(4)) == 0

  for _ in 0..100 {
    Louse { ..facing_right, activity: :drinking }.drink(edit supply, false)
  }

  expect (supply.held(water.body(4)), supply.held(puddle))
    == (mind.full_body, 40 * water.microliter)
}

test "a night's dew revives a parched woodlouse" {
  var louse = Louse { ..facing_right, activity: :parched }, supply = Water()
  supply.pour(water.room, 100 * water.microliter)
  is_night = each(false, true)
  for _ in 0..200 {
    louse.live(bare_floor, edit supply, middling_roll, 0)
    louse.drink(edit supply, is_night)
  }

  expect louse.activity.is_walking() == is_night
}
