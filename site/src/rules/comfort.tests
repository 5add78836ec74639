const sunny = Spot { dark: 0, damp: 35 }
const fresh_shelter = Spot { dark: 92, damp: 35 }
const lived_in_shelter = Spot { dark: 92, damp: 85 }

test "a woodlouse alone in the sun dries at least four times as fast as one in a huddle" {
  expect drying(sunny, 0) > 4 * drying(lived_in_shelter, 4)
}

test "a rest lasts a moment in the sun, seconds alone in the dark, and minutes in a huddle" {
  expect patience(sunny, 0) < ticks_per_second
  expect ticks_per_second < patience(fresh_shelter, 0) < 10 * ticks_per_second
  expect patience(lived_in_shelter, 4) > 120 * ticks_per_second
}
