import random
import shading { Vec2, vec2 }
import test_tabs { BoundingBox, css, wait }
import ../room/pen
import ../testing/visit { Visit, open_room }

with test_tabs

test "the keys choose a tool, and carry a cloth over the fence" {
  set_time_limit(2m)
  room = open_room(1200, 700)
  room.tab.press("6")
  expect room.tab.has_text(css(".hint"), "Tap to drip water.")

  room.tab.press("2")
  for _ in 0..10 { room.tab.press("left") }
  room.tab.press("x")
  wait(500ms)
  expect room.tab.texts(css(".tag .letter")) == ["B"]

  for _ in 0..15 { room.tab.press("up") }
  room.tab.press("x")
  wait(500ms)
  expect room.tab.texts(css(".crowds .letter")) == ["B"]
}

test "starting again empties the hand and refills the dropper" {
  set_time_limit(2m)
  room = open_room(1200, 700)
  for _ in 0..10 { room.tab.press("left") }
  for key in ["6", "x", "x", "2", "x", "6"] { room.tab.press(key) }
  wait(500ms)
  expect room.tab.texts(css(".tag .letter")) == ["B"]
  expect room.tab.has_text(css(".hint"), " 22 drops left.")

  room.tab.click("Start again")
  room.tab.click("Clear it all")
  expect room.tab.has_text(css(".hint"), " 24 drops left.")
  room.tab.press("x")
  wait(500ms)
  expect room.tab.has_text(css(".hint"), " 23 drops left.")
}

test "the keys work the switches, and list themselves" {
  set_time_limit(2m)
  room = open_room()
  room.tab.press("h")
  expect room.tab.attribute("Hurry", "aria-pressed") == "true"
  expect room.tab.attribute("See through", "aria-pressed") == "false"
  room.tab.press("s")
  expect room.tab.attribute("See through", "aria-pressed") == "true"

  room.tab.press("?")
  expect room.tab.is_visible("Use the tool, or let go")
}

// The pixels between the twin cloths' tags. Each tag is pinned by its middle.
fn tags_apart(room: Visit) -> F64 {
  wait(50ms)
  (left, right) = (
    room.tab.bounding_box(css(".tag:nth-child(1)")),
    room.tab.bounding_box(css(".tag:nth-child(2)")),
  )
  right.x + right.width / 2.0 - left.x - left.width / 2.0
}

// The tab types + with Shift held, as most keyboards do.
test "+ looks closer, and - stands back" {
  set_time_limit(2m)
  room = open_room(1200, 700)
  at_first = tags_apart(room)
  room.tab.press("+")
  expect (tags_apart(room) - at_first * 1.5).abs() < 1.0
  room.tab.press("-")
  expect (tags_apart(room) - at_first).abs() < 1.0
}

// All that a key can change, and nothing that the woodlice do.
fn controls(room: Visit) -> List<Text> {
  wait(300ms)
  room.tab.texts(css(".hint, .notice, dialog h2")) + [
    "{room.tab.count(css(".switches [aria-pressed=true]"))}",
    "{(tags_apart(room) / 10.0).round()}",
    room.tab.attribute(css(".keyed-hand"), "style") else "",
  ]
}

fn key_of(cap: Str) -> Text {
  match cap {
    "←" => "left"
    "→" => "right"
    "↑" => "up"
    "↓" => "down"
    else => cap.lower_ascii()
  }
}

test "every key in the list does something when it's typed as it's shown" {
  set_time_limit(16m)
  room = open_room(1200, 700, seed: 14)

  // So the drip below begins a try, for T to go back from.
  room.let_crowd_choose()
  room.tab.press("?")
  listed = room.tab.texts(css("dialog dd"))
  room.tab.click("Close")
  room.tab.press("left")
  expect listed.size >= 18
  for cap in listed {
    // The hint counts the drops, so it shows that this tool was used.
    if cap == "X" { room.tab.click("Drip") }
    before = controls(room)
    room.tab.press(key_of(cap))
    expect (cap, controls(room)) != (cap, before)
  }
}

// ## Holding a key down

fn press_times(room: Visit, key: Str, times: Int) {
  for _ in 0..times { room.tab.press(key) }
}

test "a held X is one lift, and the cloth is in hand until X is pressed again" {
  set_time_limit(8m)
  room = open_room(1200, 700, seed: 14)
  room.let_crowd_choose()
  press_times(room, "right", 10)
  room.hold_key("x", each(30, 31))
  wait(1s)
  expect room.tab.texts(css(".task")) == ["You've tried 1 lift so far."]
  expect room.tab.texts(css(".tag .letter")) == ["A"]
  room.tab.press("x")
  wait(1s)
  expect room.tab.texts(css(".tag .letter")) == ["A", "B"]
}

test "a held X is one drop or one scrap, and a held H or S flips its switch once" {
  set_time_limit(4m)
  repeats = each(30, 31)
  room = open_room(1200, 700, seed: 14)
  press_times(room, "right", 10)
  for key in ["h", "s", "4", "x", "6", "x"] { room.hold_key(key, repeats) }
  wait(300ms)
  expect room.tab.has_text(css(".hint"), " 23 drops left.")
  expect room.tab.texts(css(".crowds .letter")) == ["A", "B", "C"]
  expect room.tab.texts(css(".switches [aria-pressed=true]")) == ["See through", "Hurry"]
}

test "of all the keys in the list, only the arrows, + and - repeat, and none acts on release" {
  set_time_limit(16m)
  room = open_room(1200, 700)
  room.tab.set_frame_rate(10)
  room.tab.press("?")
  listed = room.tab.texts(css("dialog dd"))
  room.tab.click("Close")
  room.tab.press("left")
  expect listed.size >= 18
  for cap in listed {
    if cap == "X" { room.tab.click("Drip") }
    room.tab.key_down(key_of(cap))
    var before = controls(room)
    for _ in 0..2 {
      room.tab.key_repeat(key_of(cap))
      after = controls(room)
      expect (cap, after != before) == (cap, cap is "←" | "→" | "↑" | "↓" | "+" | "-")
      before = after
    }

    room.tab.key_up(key_of(cap))
    expect (cap, controls(room)) == (cap, before)
  }
}

test "a held Enter, Space, Tab or Escape is one press too, but typing a name repeats" {
  set_time_limit(4m)
  room = open_room(390, 800)
  room.tab.focus("See through")
  room.hold_key("enter", 3)
  room.hold_key("tab", 3)
  room.hold_key("space", 3)
  expect room.tab.is_focused("Hurry") and room.tab.count(css(".switches [aria-pressed=true]")) == 2

  room.tab.click("Open the notebook")
  room.tab.focus("Name cloth A: Gingham")
  room.hold_key("enter", 3)
  room.hold_key("x", 4)
  room.hold_key("backspace", 1)
  room.hold_key("enter", 3)
  expect room.tab.is_focused("Name cloth A: xxx")

  // The Escape that shuts the box doesn't go on to shut the notebook.
  room.tab.press("enter")
  room.hold_key("escape", 3)
  expect room.tab.count(css("dialog")) == 1 and room.tab.is_focused("Name cloth A: xxx")
  room.hold_key("tab", 2)
  expect room.tab.is_focused("Name cloth B: Gingham")
  room.hold_key("escape", 3)
  expect room.tab.count(css("dialog")) == 0
}

// ## Keeping the hand in sight

fn pixels(style: Str, side: Str) -> F32 {
  style.cut_text(side).1?.cut('p').0.to_f32() else panic("{style} isn't a place")
}

// Where a tag or the hand is pinned in the window. The hand's box may still be gliding there.
fn pin(room: Visit, selector: Str) -> Vec2 {
  style = room.tab.attribute(css(selector), "style") else ""
  vec2(pixels(style, "left: "), pixels(style, "top: "))
}

const hand_icon = ".keyed-hand"
const tag_a = ".tag:nth-child(1)"
const tag_b = ".tag:nth-child(2)"

// How far a place is inside a box. It's negative for one that's outside.
fn depth_in(box: BoundingBox, at: Vec2) -> F64 {
  (x, y) = (F64(at.x) - box.x, F64(at.y) - box.y)
  min(min(x, box.width - x), min(y, box.height - y))
}

fn shows_hand(room: Visit) -> Bool {
  at = pin(room, hand_icon)
  depth_in(room.tab.bounding_box(css("canvas")), at) > 0.0
    and room.tab.bounding_boxes(css(".paper")).all(panel => depth_in(panel, at) <= 0.0)
}

test "the view goes with the hand once it reaches the edge, even over the fence" {
  set_time_limit(4m)
  room = open_room(1200, 700)
  hem_of_a = room.viewport.to_floor(pin(room, tag_a))
  press_times(room, "+", 3)
  (zoomed, apart) = (pin(room, tag_a), tags_apart(room))
  press_times(room, "left", 4)
  expect pin(room, tag_a) == zoomed

  press_times(room, "left", 6)
  expect shows_hand(room) and (tags_apart(room) - apart).abs() < 0.2
  from_hem = (pin(room, hand_icon) - pin(room, tag_a)) / (room.viewport.scale() * 3.375)
  expect (hem_of_a + from_hem - vec2(40, 50)).length() < 0.1
  room.tab.press("x")
  wait(500ms)
  expect room.tab.texts(css(".tag .letter")) == ["B"]

  press_times(room, "up", 15)
  expect shows_hand(room)
  room.tab.press("x")
  wait(500ms)
  expect room.tab.texts(css(".crowds .letter")) == ["B"]
}

// Presses X, whose `way` is zero, or an arrow. The twins are 78 units apart, and a step is four.
fn expect_hand_kept_in_sight(room: Visit, key: Str, way: Vec2) {
  stage = room.tab.bounding_box(css(".stage"))
  (a, b) = (pin(room, tag_a), pin(room, tag_b))
  was_showing = room.tab.count(css(hand_icon)) > 0
  from = if was_showing {
    pin(room, hand_icon)
  } else {
    vec2(F32(stage.x + stage.width / 2.0), F32(stage.y + stage.height / 2.0))
  }

  to = from + way * ((b - a).length() * 4 / 78)
  room.tab.press(key)
  expect shows_hand(room)
  expect (pin(room, tag_b) - pin(room, tag_a) - (b - a)).length() < 0.3
  if min(depth_in(stage, from), depth_in(stage, to)) > 16.0 { expect pin(room, tag_a) == a }
  if not was_showing { expect (pin(room, hand_icon) - to).length() < 0.5 }
}

test "however the view has been moved, an arrow or X leaves the hand in sight" {
  set_time_limit(16m)
  (width, height) = each((1200, 700), (390, 800), (800, 390))
  room = open_room(width, height)
  room.tab.click("Watch")
  ways = [("left", vec2(-1, 0)), ("right", vec2(1, 0)), ("up", vec2(0, -1)), ("down", vec2(0, 1))]
  var rng = random.new(width)
  for _ in 0..16 {
    room.point_at(pen.random_place(edit rng, 5))
    match rng.below(4) {
      0 => room.tab.scroll_by(css("canvas"), 0.0, F64(rng.between(-600, 200)))
      1 => {
        room.tab.pointer_down()
        room.point_at(pen.random_place(edit rng, 5))
        room.tab.pointer_up()
      }
      2 => press_times(room, "+", 2)
      else => room.tab.press("-")
    }

    if rng.chance(0.5) { expect_hand_kept_in_sight(room, "x", Vec2.zero()) }
    (key, way) = ways[rng.below(4)]
    for _ in 0..rng.between(1, 24) { expect_hand_kept_in_sight(room, key, way) }
  }
}
