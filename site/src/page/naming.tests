// Naming cloths on the page. sitting.tests has the same cases, exact to the step.
import test_tabs { css, wait }
import ../testing/landmarks { just_over_fence, on_a, on_b }
import ../testing/layout { expect_apart }
import ../testing/visit { Visit, hurry_for, open_room }

with test_tabs

const box = css(".name-box")

fn rows(room: Visit) -> List<Text> { room.tab.texts(css(".name")) }

fn press_each(room: Visit, keys: Str) {
  for key in keys.chars {
    room.tab.press(if key == ' ' { "space" } else { "{key}" })
  }
}

fn name(room: Visit, button: Str, typed: Str) {
  room.tab.click(button)
  room.tab.type(box, typed)
  room.tab.press("enter")
}

fn star_sentences(room: Visit) -> Int {
  room.tab.screen().split_text("A star marks the least it took with those tools.").list().size - 1
}

test "the page speaks of Castle and The Cave, and says what a star is once a try has one" {
  set_time_limit(16m)
  room = open_room(1200, 700, seed: 14)
  wait(150ms)
  room.hurry()
  hurry_for(29.8s)
  name(room, "Name cloth B: Gingham", "Castle")
  count = room.tab.texts(css(".crowds strong"))[1]
  expect rows(room) == ["Gingham", "Castle"]
  expect room.tab.texts(css(".tag"))[1] == "B Castle {count}"
  hurry_for(34s)
  chose = "The crowd chose Castle. It took 1 min 3 s, with no help."
  expect room.tab.texts(css(".entry")) == [chose]
  expect room.tab.has_text(css(".toast"), chose.replace("1 min 3 s", "1\u{a0}min\u{a0}3\u{a0}s"))
  hurry_for(39s)

  name(room, "Name cloth A: Gingham", " The Cave ")
  expect room.tab.texts(css(".crowds strong")) == ["1", "58", "13"]
  expect room.tab.count(css(".mark")) == 0 and room.tab.is_disabled("Try again")
  room.press_for(on_b, 20s)
  hurry_for(79s)
  expect star_sentences(room) == 0 and room.tab.count(css(".star")) == 0
  hurry_for(2s)
  expect room.tab.texts(css(".entry"))
    == ["The crowd moved from Castle to The Cave. It took 1 lift, over 1 min 40 s.", chose]
  expect room.tab.texts(css(".tries li:has(.star)"))
    == ["Try 1: 1 lift, held 20 s. Moved in 1 min 40 s."]
  expect star_sentences(room) == 1

  room.tab.press("t")
  expect rows(room) == ["The Cave", "Castle"]
  name(room, "Name cloth A: The Cave", "")
  expect rows(room) == ["Gingham", "Castle"] and room.tab.is_visible("Ready for try 2.")
  room.put_away(on_b)
  hurry_for(128s)
  expect room.tab.texts(css(".entry"))
    == ["The crowd moved from Castle to A. It took 1 lift, over 2 min 7 s.", chose]
  room.tab.press("t")
  expect room.tab.texts(css(".tag")) == ["A 1", "B Castle 58"]

  name(room, "Name cloth B: Castle", "Den")
  expect room.tab.texts(css(".entry")) == [chose]
  expect room.tab.is_visible("Try again after: The crowd chose Castle.")
  room.tab.click("Start again")
  room.tab.click("Clear it all")
  expect star_sentences(room) == 0
}

test "an entry and its toast say which of two Dens the crowd chose" {
  set_time_limit(8m)
  room = open_room(1200, 700, seed: 14)
  for letter in ["A", "B"] { name(room, "Name cloth {letter}: Gingham", "Den") }
  room.hurry()
  hurry_for(65s)
  expect room.tab.texts(css(".entry strong")) == ["The crowd chose Den (B)."]
  expect room.tab.has_text(css(".toast"), "The crowd chose Den (B). It took")
  expect rows(room) == ["Den", "Den"]
}

test "the keys open a box and then only type, while the room goes on" {
  set_time_limit(16m)
  room = open_room(1200, 700, seed: 14)
  room.let_crowd_choose()
  wait(38s)
  room.tap("Drip", on_a)
  room.tab.press("2")
  for _ in 0..12 {
    if not room.tab.is_focused("Name cloth A: Gingham") { room.tab.press("tab") }
  }

  room.tab.press("enter")
  water = room.tab.texts(css(".waters strong"))
  press_each(room, "the 6 sixes?!")
  for key in ["left", "up", "down", "right"] { room.tab.press(key) }
  wait(1s)
  expect room.tab.value(box) == "the 6 sixes?" and room.tab.texts(css(".waters strong")) != water
  expect room.tab.texts(css("[aria-pressed=true]")) == ["Lift"]
  expect room.tab.texts(css(".tries li")) == ["Try 1: 1 drop. Still going."]
  expect room.tab.count(css("dialog, .notice, .keyed-hand")) == 0

  room.tab.press("escape")
  expect rows(room) == ["Gingham", "Gingham"] and room.tab.is_focused("Name cloth A: Gingham")
  room.tab.press("space")
  press_each(room, "<b>Den</b>")
  room.tab.click(css(".preface"))
  expect rows(room) == ["<b>Den</b>", "Gingham"]
  expect room.tab.texts(css(".tag bdi")) == ["<b>Den</b>"]

  // The keys are the room's again.
  room.tab.press("t")
  expect room.tab.is_visible("Ready for try 2.") and rows(room) == ["<b>Den</b>", "Gingham"]
}

test "each way of leaving the box keeps what she typed, and only Escape doesn't" {
  set_time_limit(4m)
  room = open_room(1200, 700, has_touch: true)
  room.tab.click("Name cloth A: Gingham")
  press_each(room, "One")
  room.tab.press("enter")
  expect rows(room) == ["One", "Gingham"] and room.tab.is_focused("Name cloth A: One")

  // The old name is selected, so typing replaces it.
  room.tab.press("enter")
  expect room.tab.value(box) == "One"
  press_each(room, "Two")
  room.tab.press("tab")
  expect rows(room) == ["Two", "Gingham"] and room.tab.is_focused("Name cloth B: Gingham")

  room.tab.press("enter")
  press_each(room, "Three")
  room.tab.click("Name cloth A: Two")
  expect rows(room) == ["Three"] and room.tab.is_focused("Name for cloth A")
  press_each(room, "Four")
  room.tab.press("escape")
  expect rows(room) == ["Two", "Three"]

  room.tab.tap("Name cloth A: Two")
  press_each(room, "Five")
  room.tab.finger_down(css("canvas"), 450.0, 150.0)
  room.tab.finger_move(css("canvas"), 450.0, 250.0)
  room.tab.finger_up()
  expect rows(room) == ["Five", "Three"]
}

test "what she was typing for a cloth that's put away doesn't wait around for another" {
  set_time_limit(2m)
  room = open_room(1200, 700)
  room.drag(on_b, just_over_fence)
  room.tab.press_in("Name cloth B: Gingham", "enter")
  press_each(room, "Den")
  room.tab.pointer_up()
  wait(300ms)
  expect rows(room) == ["Gingham"] and room.tab.count(box) == 0

  room.tab.press_in("Start again", "enter")
  room.tab.press_in("Clear it all", "enter")
  room.tab.click(css(".preface"))
  expect rows(room) == ["Gingham", "Gingham"]
}

test "a full box turns away what's typed in its middle, and keeps the caret there" {
  set_time_limit(2m)
  room = open_room(1200, 700)
  room.tab.click("Name cloth A: Gingham")
  room.tab.paste(box, "🏰 Castle 123456")
  expect room.tab.value(box) == "🏰 Castle 123"
  for key in ["left", "left", "left", "x", "backspace", "y"] { room.tab.press(key) }
  expect room.tab.value(box) == "🏰 Castley123"
}

test "on a phone the longest name fits its row and its tag, until she starts again" {
  set_time_limit(4m)
  room = open_room(390, 800, seed: 14, has_touch: true)
  room.tab.tap("Open the notebook")

  // Escape shuts just the box, and shutting the notebook keeps the name.
  room.tab.tap("Name cloth A: Gingham")
  room.tab.press("escape")
  room.tab.tap("Name cloth A: Gingham")
  press_each(room, "Cave")
  room.tab.fire_event(css("dialog"), "cancel")
  room.tab.tap("Open the notebook")

  room.tab.tap("Name cloth B: Gingham")
  press_each(room, "WWWWWWWWWWWW")
  room.tab.press("shift+enter")
  expect rows(room) == ["Cave", "WWWWWWWWWWWW"]
  expect_row_fits(room, "dialog")
  room.tab.tap("Close")
  expect room.tab.texts(css(".tag bdi")) == ["Cave", "WWWWWWWWWWWW"]
  expect_apart(room, ".tag")

  room.tab.tap("Start again")
  room.tab.tap("Clear it all")
  room.tab.tap("Open the notebook")
  expect rows(room) == ["Gingham", "Gingham"]
}

test "the narrow notebook beside the pen has room for the widest names" {
  set_time_limit(2m)
  room = open_room(1200, 700)
  room.tab.click("Name cloth B: Gingham")
  room.tab.paste(box, each("W", "🏰", "\u{2014}").repeat(12))
  expect not room.tab.overflows_horizontally(css("aside"))
  room.tab.press("enter")
  expect_row_fits(room, "aside")
}

// B's letter, name, damp and count are all in the notebook, and none lies over another.
fn expect_row_fits(room: Visit, notebook: Str) {
  parts = "{notebook} .crowds li:nth-child(2) :is(.letter, .name, small, strong)"
  expect room.tab.texts(css(parts)).size == 4
  expect_apart(room, parts)
  expect not room.tab.overflows_horizontally(css("html, {notebook}, {notebook} .crowds li > span"))
}
