// The claims hold for any dice, but the length of an average rest needs fair ones.
test "each woodlouse has its own roll, and every tenth of the dice comes up about as often" {
  var rng = random.new(1)
  dice = roll_dice(10_000, edit rng)
  for tenth in 0..10 {
    expect 900 < dice.count(luck => luck.roll * 10 / mind.dice_sides == tenth) < 1100
  }

  expect 4800 < dice.count(luck => luck.whim > 0) < 5200
}
