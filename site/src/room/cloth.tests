import math { pi }

fn ribbon(angle: F32) -> Cloth {
  Cloth.new(Piece { id: 0, serial: 0 }, :stripes, Pose { at: vec2(80, 50), angle })
}

test "a ribbon that's turned on end lies over what's above and below it" {
  expect ribbon(0).is_over(vec2(105, 50)) and not ribbon(0).is_over(vec2(80, 75))
  expect ribbon(pi / 2).is_over(vec2(80, 75)) and not ribbon(pi / 2).is_over(vec2(105, 50))
  expect (ribbon(pi / 2).extent() - vec2(9, 29)).length() < 0.01
}

test "the point that's pulled follows exactly, and the rest swings round behind it" {
  var cloth = ribbon(0)
  for _ in 0..40 { cloth.pull(vec2(29, 0), vec2(0, 1)) }
  expect (cloth.pose.to_floor(vec2(29, 0)) - vec2(109, 90)).length() < 0.01
  expect 0.4 < cloth.pose.angle < pi / 2
}
