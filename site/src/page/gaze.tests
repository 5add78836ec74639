import shading { vec2 }
import test_tabs { wait }
import ./looking { open_room, swatch, warmth }

test "a lens opens at the pointer, and shuts when the pointer leaves" {
  var gaze = Gaze {}
  for _ in 0..60 { gaze.step(vec2(50, 50), none, false, 1.0 / 60.0) }
  expect gaze.clearness(vec2(58, 50)) == 1 and gaze.clearness(vec2(68, 50)) == 0

  for _ in 0..60 { gaze.step(none, none, false, 1.0 / 60.0) }
  expect gaze.clearness(vec2(50.1, 50)) == 0
}

test "the pointer sees through one cloth to the blue of its damp, and the switch sees through all"
    with test_tabs {
  set_time_limit(12m)
  (left, right) = (vec2(41, 42), vec2(119, 42))
  room = open_room()
  room.tap("Drip", vec2(41, 62))
  room.point_at(left)
  wait(5s)
  room.look()
  expect not room.shows_gingham(left) and room.shows_gingham(right)
  expect swatch(left).count(at => warmth(room.color_at(at)) < -25) >= 4

  room.pass_time(0s)
  room.tab.click("See through")
  wait(1s)
  room.look()
  expect not room.shows_gingham(left) and not room.shows_gingham(right)
}
