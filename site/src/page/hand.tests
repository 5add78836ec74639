import test_tabs { css }
import ../testing/landmarks { on_a, on_b }
import ./looking { open_room, swatch, warmth }

with test_tabs

test "a lifted cloth gathers under the hand, and spreads out again when it's let go" {
  set_time_limit(3m)
  room = open_room()
  room.drag(on_a, on_a)
  room.look()
  expect room.shows_gingham(vec2(41, 54)) and not room.shows_gingham(vec2(26, 38))

  room.tab.pointer_up()
  room.pass_time(1s)
  room.look()
  expect room.shows_gingham(vec2(26, 38))
}

test "a cloth that's slid stays flat, and ends up where it's taken" {
  set_time_limit(3m)
  room = open_room()
  room.tab.click("Slide")
  room.drag(on_a, vec2(71, 70))
  room.look()
  expect room.shows_gingham(vec2(58, 58)) and room.shows_gingham(vec2(84, 80))
  expect not room.shows_gingham(vec2(30, 40))

  // The pointer's lens is shut while it holds the cloth.
  expect room.shows_gingham(vec2(71, 70))
}

test "a cloth that's let go over the notebook is put away" {
  set_time_limit(3m)
  room = open_room(1200, 700)
  room.drag(on_b, vec2(150, 50))
  room.tab.point_at(css("aside"), 60.0, 200.0)
  room.tab.pointer_up()
  room.pass_time(500ms)
  expect room.tab.texts(css(".crowds .letter")) == ["A"]
}

test "the wheel zooms in" {
  set_time_limit(3m)
  room = open_room()
  room.look()
  expect warmth(room.color_at(vec2(32, -2.5))) < -60

  // The blue block goes out of sight.
  room.tab.scroll_by(css("canvas"), 0.0, -400.0)
  room.look()
  expect warmth(room.color_at(vec2(32, -2.5))) > 0
}

test "cloths that overlap can be buttoned, and then they move as one" {
  set_time_limit(3m)
  advice = "Slide one cloth over another, and then sew where they overlap."
  room = open_room()
  room.tap("Join", on_a)
  expect room.tab.is_visible(advice)

  room.tab.click("Slide")
  room.drag(on_a, vec2(90, 50))
  room.tab.pointer_up()
  room.tap("Join", vec2(104, 42))
  room.look()
  expect warmth(room.color_at(vec2(105.6, 42))) < -30

  room.tab.click("Slide")
  room.drag(vec2(90, 50), vec2(30, 50))
  room.look()
  expect room.shows_gingham(vec2(68, 50)) and not room.shows_gingham(on_b)
}

test "a tap drapes a spotted cloth, drops a crumb or drips a puddle" {
  set_time_limit(3m)
  (for_cloth, for_crumb, for_puddle) = (vec2(120, 82), vec2(100, 8), vec2(35, 12))
  room = open_room()
  room.look()
  expect room.shows_sunny_pine(for_cloth) and not room.shows_crumb(for_crumb)
  expect not room.shows_water(for_puddle)

  room.tap("Drape", for_cloth)
  room.tap("Crumb", for_crumb)
  room.tap("Drip", for_puddle)
  room.pass_time(1s)
  room.look()
  expect swatch(for_cloth).count(at => warmth(room.color_at(at)) < -40) >= 5
  expect room.shows_crumb(for_crumb) and room.shows_water(for_puddle)
}

test "a pale ring spreads from a drip, beyond its puddle" {
  set_time_limit(3m)
  room = open_room()
  room.tap("Drip", vec2(100, 12))
  room.pass_time(300ms)
  room.look()

  // By now the outer ring is about seven units out, and the puddle only four.
  across_ring = List.filled_by(9, k => vec2(106 + F32(k) * 0.25, 12))
  expect across_ring.any(at => room.color_at(at).b > 190)
}
