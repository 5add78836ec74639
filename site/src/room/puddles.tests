import ../rules/senses { Spot }
import ./cloth { Pose }
import ./fort { Fort }

const middle = vec2(61, 51)

fn wet_patches(supply: Water) -> Int {
  List.filled_by(patches.count, k => is_wet(supply, k)).count(it => it)
}

fn run_for(edit supply: Water, seconds: Size, shelter: Fort = Fort(), dark: senses.Percent = 0) {
  spots: Spots = List.filled(patches.count, Spot { dark, damp: 35 })
  covers = shelter.covers()
  for _ in 0..seconds * 10 { tick(edit supply, spots, covers, shelter.cloths) }
}

test "a splash supplies just what's asked, even a flood in a corner" {
  (at, amount) = each((middle, 300 * microliter), (vec2(0, 0), 9000 * microliter))
  var supply = Water()
  splash(edit supply, at, amount)
  expect supply.supplied == amount and is_wet(supply, pen.patch_at(at))
}

test "a brimming puddle spreads a little way, and stops" {
  var supply = Water()
  supply.pour(water.puddle(pen.patch_at(middle)), 600 * microliter)
  run_for(edit supply, 10)
  expect 14 <= wet_patches(supply) <= 30
}

test "a puddle dries into the air, and faster in the sun" {
  var sunny = Water(), shady = Water()
  splash(edit sunny, middle, 300 * microliter)
  splash(edit shady, middle, 300 * microliter)
  run_for(edit sunny, 30)
  run_for(edit shady, 30, dark: 60)
  expect sunny.tally().air > shady.tally().air > 5
}

test "a cloth soaks up a puddle until it's sodden" {
  var supply = Water(), shelter = Fort()
  _ = shelter.drape(:tartan, Pose { at: middle, angle: 0 }, lift: 0)
  splash(edit supply, middle, 300 * microliter)
  run_for(edit supply, 5, shelter: shelter)
  expect supply.tally().cloth == 27 and supply.tally().puddles > 200
}

test "damp air gives its extra water to the coins" {
  var supply = Water(), rng = random.new(1)
  air.fill(edit supply)
  supply.pour(water.room, 400 * microliter)
  for _ in 0..600 {
    form_dew(edit supply, Sky.at(0.0), Fort().covers(), edit rng)
  }

  for coin in coins {
    expect 98 <= supply.held(water.puddle(pen.patch_at(coin))) / microliter <= 101
  }
}
