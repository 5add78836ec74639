import shading { vec2 }
import test_tabs { css }
import ../testing/landmarks { on_a, on_b }
import ../testing/looking {
  color_at, look, shows_crumb, shows_gingham, shows_sunny_pine, shows_water, swatch, warmth,
}
import ../testing/visit { open_room }

with test_tabs

test "a lifted cloth gathers under the hand, and spreads out again when it's let go" {
  set_time_limit(3m)
  room = open_room()
  room.drag(on_a, on_a)
  look(room)
  expect shows_gingham(room, vec2(41, 54)) and not shows_gingham(room, vec2(26, 38))

  room.tab.pointer_up()
  room.pass_time(1s)
  look(room)
  expect shows_gingham(room, vec2(26, 38))
}

test "a cloth that's slid stays flat, and ends up where it's taken" {
  set_time_limit(3m)
  room = open_room()
  room.tab.click("Slide")
  room.drag(on_a, vec2(71, 70))
  look(room)
  expect shows_gingham(room, vec2(58, 58)) and shows_gingham(room, vec2(84, 80))
  expect not shows_gingham(room, vec2(30, 40))

  // The pointer's lens is shut while it holds the cloth.
  expect shows_gingham(room, vec2(71, 70))
}

test "a cloth that's let go over the notebook is put away" {
  set_time_limit(3m)
  room = open_room(1200, 700)
  room.drag(on_b, vec2(150, 50))
  room.tab.point_at(css("aside"), 60.0, 200.0)
  room.tab.pointer_up()
  room.pass_time(500ms)
  expect room.tab.texts(css(".crowds .letter")) == ["A"]
}

test "the wheel zooms in" {
  set_time_limit(3m)
  room = open_room()
  look(room)
  expect warmth(color_at(room, vec2(32, -2.5))) < -60

  // The blue block goes out of sight.
  room.tab.scroll_by(css("canvas"), 0.0, -400.0)
  look(room)
  expect warmth(color_at(room, vec2(32, -2.5))) > 0
}

test "cloths that overlap can be buttoned, and then they move as one" {
  set_time_limit(12m)
  advice = "Slide one cloth over another, and then sew where they overlap."
  room = open_room()
  room.tap("Join", on_a)
  expect room.tab.is_visible(advice)

  room.tab.click("Slide")
  room.drag(on_a, vec2(90, 50))
  room.tab.pointer_up()
  room.tap("Join", vec2(104, 42))
  look(room)
  expect warmth(color_at(room, vec2(105.6, 42))) < -30

  room.tab.click("Slide")
  room.drag(vec2(90, 50), vec2(30, 50))
  look(room)
  expect shows_gingham(room, vec2(68, 50)) and not shows_gingham(room, on_b)
}

test "a tap drapes a spotted cloth, drops a crumb or drips a puddle" {
  set_time_limit(12m)
  (for_cloth, for_crumb, for_puddle) = (vec2(120, 82), vec2(100, 8), vec2(35, 12))
  room = open_room()
  look(room)
  expect shows_sunny_pine(room, for_cloth) and not shows_crumb(room, for_crumb)
  expect not shows_water(room, for_puddle)

  room.tap("Drape", for_cloth)
  room.tap("Crumb", for_crumb)
  room.tap("Drip", for_puddle)
  room.pass_time(1s)
  look(room)
  expect swatch(for_cloth).count(at => warmth(color_at(room, at)) < -40) >= 5
  expect shows_crumb(room, for_crumb) and shows_water(room, for_puddle)
}

test "a pale ring spreads from a drip, beyond its puddle" {
  set_time_limit(3m)
  room = open_room()
  room.tap("Drip", vec2(100, 12))
  room.pass_time(300ms)
  look(room)

  // By now the outer ring is about seven units out, and the puddle only four.
  across_ring = List.filled_by(9, k => vec2(106 + F32(k) * 0.25, 12))
  expect across_ring.any(at => color_at(room, at).b > 190)
}
