import test_tabs { css, wait }
import ./looking { Visit, open_room }

with test_tabs

test "the keys choose a tool, and carry a cloth over the fence" {
  set_time_limit(2m)
  room = open_room(1200, 700)
  room.tab.press("6")
  expect room.tab.has_text(css(".hint"), "Tap to drip water.")

  room.tab.press("2")
  for _ in 0..10 { room.tab.press("left") }
  room.tab.press("x")
  wait(500ms)
  expect room.tab.texts(css(".tag .letter")) == ["B"]

  for _ in 0..15 { room.tab.press("up") }
  room.tab.press("x")
  wait(500ms)
  expect room.tab.texts(css(".crowds .letter")) == ["B"]
}

test "starting again empties the hand and refills the dropper" {
  set_time_limit(2m)
  room = open_room(1200, 700)
  for _ in 0..10 { room.tab.press("left") }
  for key in ["6", "x", "x", "2", "x", "6"] { room.tab.press(key) }
  wait(500ms)
  expect room.tab.texts(css(".tag .letter")) == ["B"]
  expect room.tab.has_text(css(".hint"), " 22 drops left.")

  room.tab.click("Start again")
  expect room.tab.has_text(css(".hint"), " 24 drops left.")
  room.tab.press("x")
  wait(500ms)
  expect room.tab.has_text(css(".hint"), " 23 drops left.")
}

test "the keys work the switches, and list themselves" {
  set_time_limit(2m)
  room = open_room()
  room.tab.press("h")
  expect room.tab.attribute("Hurry", "aria-pressed") == "true"
  expect room.tab.attribute("See through", "aria-pressed") == "false"
  room.tab.press("s")
  expect room.tab.attribute("See through", "aria-pressed") == "true"

  room.tab.press("?")
  expect room.tab.is_visible("Use the tool, or let go")
}

// The pixels between the twin cloths' tags. Each tag is pinned by its middle.
fn tags_apart(room: Visit) -> F64 {
  wait(50ms)
  (left, right) = (
    room.tab.bounding_box(css(".tag:nth-child(1)")),
    room.tab.bounding_box(css(".tag:nth-child(2)")),
  )
  right.x + right.width / 2.0 - left.x - left.width / 2.0
}

// The tab types + with Shift held, as most keyboards do.
test "+ looks closer, and - stands back" {
  set_time_limit(2m)
  room = open_room(1200, 700)
  at_first = tags_apart(room)
  room.tab.press("+")
  expect (tags_apart(room) - at_first * 1.5).abs() < 1.0
  room.tab.press("-")
  expect (tags_apart(room) - at_first).abs() < 1.0
}

// All that a key can change, and nothing that the woodlice do.
fn controls(room: Visit) -> List<Text> {
  wait(300ms)
  room.tab.texts(css(".hint, dialog h2")) + [
    "{room.tab.count(css(".switches [aria-pressed=true]"))}",
    "{(tags_apart(room) / 10.0).round()}",
    room.tab.attribute(css(".keyed-hand"), "style") else "",
  ]
}

test "every key in the list does something when it's typed as it's shown" {
  set_time_limit(4m)
  room = open_room(1200, 700)
  room.tab.press("?")
  listed = room.tab.texts(css("dialog dd"))
  room.tab.click("Close")
  room.tab.press("left")
  expect listed.size >= 17
  for cap in listed {
    // The hint counts the drops, so it shows that this tool was used.
    if cap == "X" { room.tab.click("Drip") }
    before = controls(room)
    room.tab.press(match cap {
      "←" => "left"
      "→" => "right"
      "↑" => "up"
      "↓" => "down"
      else => cap.lower_ascii()
    })

    expect (cap, controls(room)) != (cap, before)
  }
}
