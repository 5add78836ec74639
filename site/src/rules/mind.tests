const content = Needs { water: full_body, hunger: 0 }
const hungry = Needs { water: full_body, hunger: hungry_at }
const thirsty = Needs { water: thirsty_below - 1, hunger: 0 }
const middling_roll = dice_sides / 2

fn all_around(spot: Spot, touching: Size = 0) -> Senses {
  Senses { here: spot, left: spot, right: spot, touching }
}

const sunshine = all_around(Spot { damp: 35 })
const huddle = all_around(Spot { dark: 92, damp: 85 }, touching: 4)

// Out of a thousand evenly spread rolls, how many leave the woodlouse resting.
fn rests_in_1000(activity: Activity, felt: Senses) -> Int {
  List
    .filled_by(1000, k => k * 1000 + 500)
    .count(roll => activity.next(content, felt, roll) == :resting)
}

test "a wanderer stops far more readily in a huddle than in the sun, and stays longer" {
  expect rests_in_1000(:wandering, sunshine) < 10 and rests_in_1000(:wandering, huddle) > 100
  expect rests_in_1000(:resting, sunshine) < 800 and rests_in_1000(:resting, huddle) > 995
}

test "hunger sends a woodlouse out of the huddle to a crumb, where it eats its fill" {
  woken = Activity.resting.next(hungry, huddle, middling_roll)
  expect woken.next(hungry, huddle, 0) == :foraging

  crumb = all_around(Spot { scent: 100 })
  expect Activity.foraging.next(hungry, all_around(Spot { scent: 99 }), 0) == :foraging
  expect Activity.foraging.next(hungry, crumb, 0) == :eating
  expect Activity.eating.next(Needs { ..content, hunger: 1 }.after_tick(crumb), crumb, 0) == :eating
  expect Activity.eating.next(content.after_tick(crumb), crumb, middling_roll) == :wandering
}

test "thirst sends it to a puddle, where it drinks its fill" {
  woken = Activity.resting.next(thirsty, huddle, middling_roll)
  expect woken.next(thirsty, huddle, 0) == :seeking_water

  puddle = all_around(Spot { is_wet: true })
  expect Activity.seeking_water.next(thirsty, puddle, 0) == :drinking
  expect Activity.drinking.next(Needs { ..content, water: sips_below }, puddle, 0) == :drinking
  expect Activity.drinking.next(content, puddle, 0) == :wandering
}

test "a dried-out woodlouse curls up until it's wet again" {
  dried_out = Needs { water: parched_below - 1, hunger: 0 }
  expect Activity.seeking_water.next(dried_out, sunshine, 0) == :parched
  expect Activity.parched.next(Needs { ..dried_out, water: revived_at - 1 }, sunshine, 0)
    == :parched
  expect Activity.parched.next(Needs { ..dried_out, water: revived_at }, sunshine, 0).is_walking()
}

test "it turns toward what it's after" {
  felt = Senses { ..sunshine, left: Spot { dark: 92 }, right: Spot { scent: 60 } }
  expect Activity.wandering.turn(felt) < 0
  expect Activity.foraging.turn(felt) > 0
  expect Activity.seeking_water.turn(felt) == 0
  expect Activity.seeking_water.turn(Senses { ..felt, left: Spot { is_wet: true } }) < 0
}

test "sudden light makes some sleepers curl up, and they soon uncurl and leave" {
  dazzled = Senses { ..sunshine, touching: 4, glare: 92 }
  reactions = List.filled_by(100, k => Activity.resting.next(content, dazzled, middling_roll + k))
  expect reactions.count(activity => activity.is_curled()) == 40

  var activity = reactions[0]
  for _ in 0..46 { activity = activity.next(content, sunshine, middling_roll) }
  expect reactions[0].is_curled() and activity.is_walking()
}
