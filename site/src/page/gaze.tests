import shading { vec2 }
import test_tabs { wait }
import ../testing/looking { color_at, look, shows_gingham, swatch, warmth }
import ../testing/visit { open_room }

test "a lens opens at the pointer, and shuts when the pointer leaves" {
  var gaze = Gaze {}
  for _ in 0..60 { gaze.step(vec2(50, 50), none, false, 1.0 / 60.0) }
  expect gaze.clearness(vec2(58, 50)) == 1 and gaze.clearness(vec2(68, 50)) == 0

  for _ in 0..60 { gaze.step(none, none, false, 1.0 / 60.0) }
  expect gaze.clearness(vec2(50.1, 50)) == 0
}

test "the pointer sees through one cloth to the blue of its damp, and the switch sees through all"
    with test_tabs {
  set_time_limit(12m)
  (left, right) = (vec2(41, 42), vec2(119, 42))
  room = open_room()
  room.tap("Drip", vec2(41, 62))
  room.point_at(left)
  wait(5s)
  look(room)
  expect not shows_gingham(room, left) and shows_gingham(room, right)
  expect swatch(left).count(at => warmth(color_at(room, at)) < -25) >= 4

  room.pass_time(0s)
  room.tab.click("See through")
  wait(1s)
  look(room)
  expect not shows_gingham(room, left) and not shows_gingham(room, right)
}
