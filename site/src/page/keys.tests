import test_tabs { css, wait }
import ./looking { open_room }

with test_tabs

test "the keys choose a tool, and carry a cloth over the fence" {
  set_time_limit(2m)
  room = open_room(1200, 700)
  room.tab.press("6")
  expect room.tab.has_text(css(".hint"), "Tap to drip water.")

  room.tab.press("2")
  for _ in 0..10 { room.tab.press("left") }
  room.tab.press("x")
  wait(500ms)
  expect room.tab.texts(css(".tag .letter")) == ["B"]

  for _ in 0..15 { room.tab.press("up") }
  room.tab.press("x")
  wait(500ms)
  expect room.tab.texts(css(".crowds .letter")) == ["B"]
}

test "starting again empties the hand and refills the dropper" {
  set_time_limit(2m)
  room = open_room(1200, 700)
  for _ in 0..10 { room.tab.press("left") }
  for key in ["6", "x", "x", "2", "x", "6"] { room.tab.press(key) }
  wait(500ms)
  expect room.tab.texts(css(".tag .letter")) == ["B"]
  expect room.tab.has_text(css(".hint"), " 22 drops left.")

  room.tab.click("Start again")
  expect room.tab.has_text(css(".hint"), " 24 drops left.")
  room.tab.press("x")
  wait(500ms)
  expect room.tab.has_text(css(".hint"), " 23 drops left.")
}

test "the keys work the switches, and list themselves" {
  set_time_limit(2m)
  room = open_room()
  room.tab.press("h")
  expect room.tab.attribute("Hurry", "aria-pressed") == "true"
  expect room.tab.attribute("See through", "aria-pressed") == "false"
  room.tab.press("s")
  expect room.tab.attribute("See through", "aria-pressed") == "true"

  room.tab.press("?")
  expect room.tab.is_visible("Use the tool, or let go")
}
