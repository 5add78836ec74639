// Tries and going back, as the page shows them. sitting.tests has the long cases.
import shading { vec2 }
import test_tabs { becomes_true, css, wait }
import ../testing/charts { chart_line }
import ../testing/landmarks { just_over_fence, on_a, on_b }
import ../testing/layout { expect_apart, gap_between }
import ../testing/visit { Visit, hurry_for, open_room }

with test_tabs

// A hurried room with seed 14, at 103 s.
fn open_at_103() -> Visit {
  room = open_room(1200, 700, seed: 14)
  wait(150ms)
  room.hurry()
  hurry_for(102.8s)
  room
}

fn listed(room: Visit) -> List<Text> {
  wait(250ms)
  room.tab.texts(css(".tries li"))
}

test "an entry lists its try, which gets a star once it has moved the crowd, and keeps it" {
  set_time_limit(16m)
  room = open_at_103()
  expect room.tab.count(css(".tries")) == 0
  room.press_for(on_b, 20s)
  expect listed(room) == ["Try 1: 1 lift, held 20 s. Still going."]
  expect room.tab.count(css(".star")) == 0

  hurry_for(80s)
  expect listed(room) == ["Try 1: 1 lift, held 20 s. Moved in 1 min 40 s."]
  expect room.tab.count(css(".diary > ol > li:last-child .star")) == 1
  expect room.tab.texts(css(".entry")) == [
    "The crowd moved from B to A. It took 1 lift, over 1 min 40 s.",
    "The crowd chose cloth B. It took 1 min 3 s, with no help.",
  ]

  // Each time that the crowd moves is announced, and the entry that she goes back to isn't.
  moved = "The crowd moved from B to A. It took 1 lift, over 1\u{a0}min\u{a0}40\u{a0}s."
  expect room.tab.has_text(css(".toast"), moved)
  room.tab.press("t")
  expect room.tab.count(css("dialog")) == 0 and room.tab.count(css(".entry")) == 1
  expect not room.tab.has_text(css(".toast"), "The crowd chose")
  room.press_for(on_b, 20s)
  hurry_for(79s)
  expect room.tab.count(css(".toast")) == 0
  hurry_for(1s)
  expect listed(room)[1] == "Try 2: 1 lift, held 20 s. Moved in 1 min 40 s."
  expect room.tab.has_text(css(".toast"), moved)
  expect room.tab.count(css(".star")) == 1 and room.tab.count(css("li:first-child > .star")) == 1
}

test "README.md's example runs as it's shown" {
  set_time_limit(16m)
  room = open_room(1200, 700, seed: 14)
  room.hurry()
  wait(16.5s)
  chosen = "The crowd chose cloth B. It took 1 min 3 s, with no help."
  expect room.tab.texts(css(".entry")) == [chosen]

  room.drag(on_b, just_over_fence)
  room.tab.pointer_up()
  expect becomes_true(1m, () => room.tab.count(css(".entry")) == 2)
  expect room.tab.texts(css(".entry strong"))[0] == "The crowd moved from B to A."
  expect room.tab.count(css(".diary > ol > li:last-child .star")) == 1

  room.tab.click("Try again")
  expect room.tab.is_visible("Ready for try 2.") and room.tab.texts(css(".entry")) == [chosen]
  expect room.tab.texts(css(".tag .letter")) == ["A", "B"]
  expect (room.tab.texts(css(".crowds strong"))[1].to_int() else 0) >= 36
}

fn figures(room: Visit) -> List<Text> {
  room.tab.texts(css(".notice strong, .hour, .counts strong, .task, .tries li"))
}

test "T goes back to the start, where the room stands still until a deed or Just watch" {
  set_time_limit(16m)
  room = open_at_103()
  room.tab.press("t")
  expect room.tab.is_disabled("Try again") and room.tab.count(css(".notice")) == 0
  room.press_for(on_b, 15s)
  hurry_for(285s)
  expect room.tab.texts(css(".tries li")) == ["Try 1: 1 lift, held 15 s. Still going."]
  room.tab.press("t")
  at_start: List<Text> = [
    "Ready for try 2.",
    "Afternoon",
    "1",
    "58",
    "13",
    "Now, how little does it take to make the whole crowd move?",
    "Try 1: 1 lift, held 15 s. Not moved after 5 min 0 s.",
    "2,903 µL",
    "49 µL",
    "1,073 µL",
    "3,128 µL",
    "7,153 µL",
  ]

  expect figures(room) == at_start
  wait(10s)
  for key in ["h", "h", "+", "-", "t"] { room.tab.press(key) }
  room.tap("Join", vec2(80, 30))
  room.tap("Watch", on_b)
  wait(1s)
  expect figures(room) == at_start

  // The tool, the switches and the watched woodlouse stay.
  room.tab.click("Just watch")
  expect room.tab.count(css(".notice")) == 0
  hurry_for(10s)
  room.tab.click("Try again")
  expect listed(room)[1] == "Try 2: nothing. Not moved after 10 s."
  expect room.tab.is_visible("Ready for try 3.") and room.tab.is_visible(css(".louse-card"))
  expect room.tab.count(css("[aria-pressed=true]", text: "Watch")) == 1
  expect room.tab.attribute("Hurry", "aria-pressed") == "true"

  for _ in 0..3 { room.tap("Drip", on_a) }
  expect listed(room)[2] == "Try 3: 3 drops. Still going." and room.tab.count(css(".notice")) == 0
  expect room.tab.has_text(css(".hint"), " 21 drops left.") and figures(room).has("7,903 µL")
  room.tab.press("t")
  expect room.tab.has_text(css(".hint"), " 24 drops left.") and figures(room).has("7,153 µL")
}

test "going back empties the hand, whether the mouse, a finger or the keys were holding" {
  set_time_limit(16m)
  room = open_room(1200, 700, seed: 14, has_touch: true)

  // With no start to go back to, T leaves a cloth in the hand that can put it down.
  room.point_at(on_a)
  room.tab.pointer_down()
  room.tab.press("t")
  room.tab.pointer_up()
  room.let_crowd_choose()

  // The mouse has B over the fence, and lets go with a tool that a tap would use.
  room.drag(on_b, just_over_fence)
  for key in ["6", "t"] { room.tab.press(key) }
  room.point_at(vec2(100, 50))
  room.tab.pointer_up()
  expect listed(room).size == 1 and room.tab.is_visible("Ready for try 2.")

  // A finger is still waiting to take hold.
  room.tab.press("2")
  shown = room.viewport.to_window(on_b)
  room.tab.finger_down(css("canvas"), F64(shown.x), F64(shown.y))
  room.tab.press("t")
  wait(500ms)
  room.tab.finger_up()
  expect room.tab.is_visible("Ready for try 2.")

  // The keys are holding A, so the last X would only let go if the hand were still full.
  for _ in 0..10 { room.tab.press("left") }
  for key in ["x", "t", "6", "x"] { room.tab.press(key) }
  expect listed(room)[1..] == ["Try 2: 1 lift. Not moved after 0 s.", "Try 3: 1 drop. Still going."]
  expect room.tab.texts(css(".crowds .letter")) == ["A", "B"]
}

// ## An entry's own button

const after_first = "Try again after: The crowd chose cloth B."
const after_second = "Try again after: The crowd moved from the old B to B."

fn swap_b_for_a_scrap(room: Visit) {
  room.put_away(on_b)
  room.tap("Drape", vec2(80, 75))
  hurry_for(31s)
}

test "going back asks first if later entries have tries, and Start again clears them all" {
  set_time_limit(16m)
  room = open_at_103()
  expect room.tab.count(css(".diary button")) == 0
  swap_b_for_a_scrap(room)
  expect room.tab.count(css(".entry")) == 2 and room.tab.count(css(".diary button")) == 1
  room.tap("Drip", on_a)
  first_try = "Try 1: 1 lift and 1 scrap, 1 cloth put away. Moved in 30 s."
  expect listed(room) == ["Try 1: 1 drop. Still going.", first_try]

  // The world goes on behind the question, and T does nothing there.
  room.tab.click(after_first)
  expect room.tab.has_text(css("dialog"), "Go back? This clears the later tries.")
  expect room.tab.texts(css(".confirm-buttons button")) == ["Keep playing", "Go back"]
  expect room.tab.is_focused("Keep playing")
  room.tab.press("t")
  hurry_for(1s)
  room.tab.click("Keep playing")
  room.tab.click(after_second)
  expect room.tab.count(css("dialog")) == 0 and room.tab.is_visible("Ready for try 2.")
  expect listed(room) == ["Try 1: 1 drop. Not moved after 2 s.", first_try]

  before = figures(room)
  room.tab.click(after_first)
  room.tab.press("escape")
  room.tab.press("t")
  expect room.tab.count(css("dialog")) == 0 and figures(room) == before

  room.tab.click(after_first)
  room.tab.click("Go back")
  expect room.tab.count(css(".entry")) == 1 and room.tab.texts(css(".tries li")) == [first_try]
  expect room.tab.texts(css(".tag")) == ["A 1", "B 58"] and room.tab.is_visible("Ready for try 2.")

  room.tab.click("Start again")
  room.tab.click("Clear it all")
  water = room.tab.texts(css(".waters strong"))
  expect listed(room) == [] and room.tab.texts(css(".waters strong")) != water
  expect room.tab.is_disabled("Try again") and room.tab.count(css(".notice")) == 0
}

test "going back from a phone's notebook shuts it" {
  set_time_limit(16m)
  room = open_room(390, 800, seed: 14)
  room.let_crowd_choose()
  room.tap("Drip", on_a)
  wait(300ms)
  room.tab.click("Open the notebook")
  room.tab.click(after_first)
  expect room.tab.count(css("dialog")) == 0 and room.tab.is_visible("Ready for try 2.")
}

// ## The chart

fn middles(room: Visit, selector: Str) -> List<F64> {
  room.tab.bounding_boxes(css(selector)).map(box => box.x + box.width / 2.0)
}

test "the chart has a try's marks and put-away cloths, until she goes back" {
  set_time_limit(16m)
  room = open_at_103()
  expect room.tab.texts(css(".count")) == ["0", "36", "72"]
  expect room.tab.texts(css(".minute")) == ["0 min", "1 min", "2 min", "3 min", "4 min", "5 min"]
  for _ in 0..2 {
    expect room.tab.count(css(".mark")) == 0
    expect room.tab.count(css("polyline")) == 2 and room.tab.count(css(".put-away")) == 0
    gingham = chart_line(room, "polyline:nth-of-type(2)")
    swap_b_for_a_scrap(room)
    expect room.tab.texts(css(".entry"))[0]
      == "The crowd moved from the old B to B. It took 1 lift and 1 scrap, over 30 s."
    expect room.tab.has_text(css(".crowds .counts"), "Polka dots")

    // The old B's line falls from its crowd to nobody, and the new one's rises from nobody.
    dots = chart_line(room, "polyline:nth-of-type(2)")
    expect gingham[33] > 50 and chart_line(room, ".put-away") == gingham + [0]
    expect dots[..34].all(count => count == 0) and dots[43] > 30

    // The mark is at 103 s, and the lines run from 3 s to 132 s.
    (minutes, marks) = (middles(room, ".minute"), middles(room, ".plot .mark"))
    second = (minutes[2] - minutes[1]) / 60.0
    expect marks.size == 1 and (marks[0] - minutes[0] - second * 103.0).abs() < 0.5
    line = room.tab.bounding_box(css("polyline:first-of-type"))
    expect (line.x + line.width / 2.0 - minutes[0] - second * 67.5).abs() < 0.5

    room.tab.press("t")
    expect not room.tab.has_text(css(".crowds .counts"), "Polka dots")
  }
}

// ## On a phone

test "a phone shows that it's ready and what the blue is, clear of everything else" {
  set_time_limit(16m)
  room = open_room(390, 800, seed: 14, has_touch: true)
  expect not room.tab.is_visible("Blue is damp air.")
  room.tab.tap("See through")
  room.let_crowd_choose()
  room.tab.tap("Hurry")
  expect gap_between(room.tab.bounding_box("See through"), room.tab.bounding_box("Hurry")) >= 4.0
  expect room.tab.texts(css(".switches button")).filter(words => words != "") == ["Try again"]

  stage = room.tab.bounding_box(css(".stage"))
  room.tap("Drip", on_a)
  room.tab.tap("Try again")
  expect room.tab.texts(css(".notice")) == ["Ready for try 2. Just watch", "Blue is damp air."]
  expect room.tab.bounding_box(css(".stage")) == stage
  for (width, height) in [(1001, 600), (800, 390), (320, 600), (360, 700), (390, 800)] {
    room.tab.resize(width, height)
    wait(100ms)
    expect room.tab.is_visible(css(".toast")) and room.tab.is_visible("Just watch")
    expect_apart(room, ".notice, .toast, h1, .switches button, .hint")
  }

  expect_apart(room, ".notice, .tag, .tools button")

  // Both the toast and the entry have the first time.
  room.tab.tap("Open the notebook")
  shown = room.tab.screen().replace("\u{a0}", "~")
  expect shown.split_text("1~min~3~s").list().size == 3 and shown.contains("after 0~s.")
  expect room.tab.count(css("dialog :is(.count, .minute)")) == 9
  expect_apart(room, "dialog :is(.count, .minute, .chart, figcaption)")
  expect_apart(room, ".toast, dialog header button")

  room.tab.tap("Close")
  room.tab.tap("Just watch")
  room.tab.tap("See through")
  expect room.tab.count(css(".notice")) == 0
}
