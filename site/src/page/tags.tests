import test_tabs { css, wait }
import ./looking { brightness, open_room, twin_after }

with test_tabs

test "each tag is pinned to the top hem of its cloth" {
  set_time_limit(2m)
  room = open_room()
  (tag, hem) =
    (room.tab.bounding_box(css(".tag:last-child")), room.viewport.to_window(vec2(116, 29)))
  expect tag.x < F64(hem.x) < tag.x + tag.width
    and (tag.y + tag.height / 2.0 - F64(hem.y)).abs() < 15.0
}

test "a tapped woodlouse gets a ring and a portrait, until a tap finds nobody" {
  set_time_limit(2m)
  room = open_room()
  room.tap("Watch", twin_after(0s).lice[7].at)
  wait(1s)
  expect room.tab.has_text(css(".portrait p"), "Marmalade is ")

  twin = twin_after(1s)
  expected = Portrait.of(twin.lice[7], twin.water)
  for (label, percent) in [("Water", expected.water_percent), ("Hunger", expected.hunger_percent)] {
    shown = room.tab.attribute(css("meter[aria-label={label}]"), "value")?.to_int() else -9
    expect (shown - percent).abs() <= 1
  }

  room.look()
  at = twin.lice[7].at
  across_ring = List.filled_by(12, k => at + vec2(3.3 + F32(k) * 0.2, 0))
  expect across_ring.any(point => brightness(room.color_at(point)) > 235)

  room.tap("Watch", vec2(-20, 50))
  expect room.tab.count(css(".portrait")) == 0
}

test "a scrap's tag never shows the count of the cloth whose letter it was given" {
  set_time_limit(2m)
  room = open_room()
  room.tab.click("Hurry")

  // The counts were last taken at 3 s, and won't be again until this test is over.
  wait(2960ms)
  expect room.tab.texts(css(".tag")).any(tag => tag.starts_with("B ") and tag != "B 0")
  room.put_away(vec2(119, 50))
  room.tap("Drape", vec2(80, 20))
  wait(150ms)
  expect room.tab.texts(css(".tag")).all(tag => not tag.starts_with("B "))

  wait(250ms)
  expect room.tab.texts(css(".tag")).any(tag => tag.starts_with("B "))
}

test "a named cloth's tag stays between the panels, until the view leaves its hem behind" {
  set_time_limit(4m)
  room = open_room(1200, 700)
  stage = room.tab.bounding_box(css(".stage"))
  for (letter, from, to) in [
    ("A", vec2(41, 50), vec2(2, 50)), ("B", vec2(119, 50), vec2(158, 50)),
  ] {
    room.tab.click("Name cloth {letter}: Gingham")
    room.tab.type(css(".name-box"), "WWWWWWWWWWWW")
    room.tab.click("Slide")
    room.drag(from, to)
    room.tab.pointer_up()
  }

  wait(500ms)
  [left, right] = room.tab.bounding_boxes(css(".tag")) else panic("there aren't two tags")
  expect left.x >= stage.x - 0.5 and right.x + right.width <= stage.x + stage.width + 0.5

  for _ in 0..3 { room.tab.press("+") }
  wait(50ms)
  [gone, _] = room.tab.bounding_boxes(css(".tag")) else panic("there aren't two tags")
  expect gone.x + gone.width < 0.0
}
