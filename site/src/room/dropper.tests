import ./pen

test "the dropper holds two dozen drops" {
  var dropper = Dropper(), supply = Water()
  for _ in 0..24 { expect dropper.drip(pen.center, edit supply) }
  expect not dropper.drip(pen.center, edit supply)
  expect supply.tally().puddles == 6000
}
