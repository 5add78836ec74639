import test_tabs { BoundingBox, css, wait }
import ../room/pen
import ../testing/landmarks { on_a, on_b }
import ../testing/layout { gap_between }
import ../testing/looking { brightness, color_at, look, twin_after }
import ../testing/visit { Visit, open_room }

with test_tabs

test "each tag is pinned to the top hem of its cloth" {
  set_time_limit(2m)
  room = open_room()
  (tag, hem) =
    (room.tab.bounding_box(css(".tag:last-child")), room.viewport.to_window(vec2(116, 29)))
  expect tag.x < F64(hem.x) < tag.x + tag.width
    and (tag.y + tag.height / 2.0 - F64(hem.y)).abs() < 15.0
}

test "a tapped woodlouse gets a ring and a card, until a tap finds nobody" {
  set_time_limit(2m)
  room = open_room()
  room.tap("Watch", twin_after(0s).lice[7].at)
  wait(1s)
  expect room.tab.has_text(css(".louse-card p"), "Marmalade is ")

  twin = twin_after(1s)
  expected = Card.of(twin.lice[7], twin.water)
  for (label, percent) in [("Water", expected.water_percent), ("Hunger", expected.hunger_percent)] {
    shown = room.tab.attribute(css("meter[aria-label={label}]"), "value")?.to_int() else -9
    expect (shown - percent).abs() <= 1
  }

  look(room)
  at = twin.lice[7].at
  across_ring = List.filled_by(12, k => at + vec2(3.3 + F32(k) * 0.2, 0))
  expect across_ring.any(point => brightness(color_at(room, point)) > 235)

  room.tap("Watch", vec2(-20, 50))
  expect room.tab.count(css(".louse-card")) == 0
}

// The card and its meters are wholly between the panels, and it's beside him but not over him.
fn expect_whole_card(room: Visit, at: Vec2) {
  [card, _, _, stage] = room.tab.bounding_boxes(css(".louse-card, .louse-card meter, .stage"))
    else panic("there's no card with two meters")
  expect card.x >= stage.x - 0.5 and card.x + card.width <= stage.x + stage.width + 0.5
  expect card.y >= stage.y - 0.5 and card.y + card.height <= stage.y + stage.height + 0.5

  shown = room.viewport.to_window(at)
  him = BoundingBox { x: F64(shown.x), y: F64(shown.y), width: 0.0, height: 0.0 }
  expect 3.0 < gap_between(card, him) / F64(room.viewport.scale()) < 7.0
}

test "Gorse's whole card shows, though he's by the bottom fence" {
  set_time_limit(4m)
  (width, height) = each((1200, 700), (844, 390), (390, 800))
  room = open_room(width, height)
  room.tap("Watch", vec2(134, 94))
  expect room.tab.texts(css(".louse-card strong")) == ["Gorse"]
  expect_whole_card(room, twin_after(0s).lice[30].at)
}

fn nearest_at_first(place: Vec2) -> Vec2 {
  nearest = twin_after(0s).lice.min_by(louse => (louse.at - place).length().ordered_bits())
  nearest?.at else panic("there are no woodlice")
}

// No time passes, so he stays where he is on the floor.
test "wherever he is between the panels, at any zoom, so is his whole card" {
  set_time_limit(16m)
  (width, height) = each((1200, 700), (844, 390), (390, 800), (740, 280))
  var room = open_room(width, height)
  for place in [vec2(0, 0), vec2(160, 0), vec2(0, 100), vec2(160, 100), pen.center] {
    room.tap("Watch", nearest_at_first(place))
    expect_whole_card(room, nearest_at_first(place))
  }

  // She looks closer, and drags the last of them into each corner and across the middle.
  (at, stage) = (nearest_at_first(pen.center), room.tab.bounding_box(css(".stage")))
  (corner, size) = (vec2(F32(stage.x), F32(stage.y)), vec2(F32(stage.width), F32(stage.height)))
  for _ in 0..2 {
    for _ in 0..2 {
      room.tab.press("+")
      middle = room.viewport.to_window(pen.center)
      room.viewport.follow(middle, middle, 1.5)
    }

    for share in [vec2(0, 0), vec2(1, 1), vec2(0, 0.75), vec2(1, 0), vec2(0, 1), vec2(0.5, 0.5)] {
      (from, to) = (room.viewport.to_window(at), corner + 3 + (size - 6) * share)
      room.point_at(at)
      room.tab.pointer_down()
      room.point_at(room.viewport.to_floor(to))
      room.tab.pointer_up()
      room.viewport.follow(from, to, 1)
      expect_whole_card(room, at)
    }
  }
}

test "a scrap's tag never shows the count of the cloth whose letter it was given" {
  set_time_limit(2m)
  room = open_room()
  room.tab.click("Hurry")

  // The counts were last taken at 3 s, and won't be again until this test is over.
  wait(2960ms)
  expect room.tab.texts(css(".tag")).any(tag => tag.starts_with("B ") and tag != "B 0")
  room.put_away(on_b)
  room.tap("Drape", vec2(80, 20))
  wait(150ms)
  expect room.tab.texts(css(".tag")).all(tag => not tag.starts_with("B "))

  wait(250ms)
  expect room.tab.texts(css(".tag")).any(tag => tag.starts_with("B "))
}

test "a named cloth's tag stays between the panels, until the view leaves its hem behind" {
  set_time_limit(4m)
  room = open_room(1200, 700)
  stage = room.tab.bounding_box(css(".stage"))
  for (letter, from, to) in [("A", on_a, vec2(2, 50)), ("B", on_b, vec2(158, 50))] {
    room.tab.click("Name cloth {letter}: Gingham")
    room.tab.type(css(".name-box"), "WWWWWWWWWWWW")
    room.tab.click("Slide")
    room.drag(from, to)
    room.tab.pointer_up()
  }

  wait(500ms)
  [left, right] = room.tab.bounding_boxes(css(".tag")) else panic("there aren't two tags")
  expect left.x >= stage.x - 0.5 and right.x + right.width <= stage.x + stage.width + 0.5

  for _ in 0..3 { room.tab.press("+") }
  wait(50ms)
  [gone, _] = room.tab.bounding_boxes(css(".tag")) else panic("there aren't two tags")
  expect gone.x + gone.width < 0.0
}
