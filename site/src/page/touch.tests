// Fingers on a phone, where the pen is turned on end. The cloths' tags show where the view is, so
// none of these has to draw.
import shading { Vec2, vec2 }
import test_tabs { css, wait }
import ./looking { Visit, open_room }

with test_tabs

const on_a = vec2(41, 50)
const on_b = vec2(119, 50)
const between = vec2(80, 50)

fn open_phone() -> Visit { open_room(390, 800, has_touch: true) }

// A finger's place is where that part of the floor showed before any zooming.
fn put_finger(room: Visit, finger: Int, at: Vec2) {
  shown = room.viewport.to_window(at)
  room.tab.finger_down(css("canvas"), F64(shown.x), F64(shown.y), finger: finger)
}

fn move_finger(room: Visit, finger: Int, to: Vec2) {
  shown = room.viewport.to_window(to)
  room.tab.finger_move(css("canvas"), F64(shown.x), F64(shown.y), finger: finger)
}

// Where each tag comes to be pinned, measured as a finger's place is. The pin is three quarters of
// the way down it, and a lifted cloth has none.
fn tags(room: Visit) -> List<Vec2> {
  wait(1.5s)
  List.filled_by(room.tab.count(css(".tag")), k => {
    box = room.tab.bounding_box(css(".tag:nth-child({k + 1})"))
    room.viewport.to_floor(vec2(F32(box.x + box.width / 2.0), F32(box.y + box.height * 0.75)))
  })
}

fn expect_tags(room: Visit, places: [Vec2]) {
  found = tags(room)
  expect found.size == places.size
  for k, place in places { expect (found[k] - place).length() < 1 }
}

test "a finger's tap uses the tool once, where it lands, but a drag or an interrupted touch doesn't" {
  set_time_limit(4m)
  room = open_phone()
  room.tab.tap("Drape")
  twins = tags(room)
  put_finger(room, 1, between)
  move_finger(room, 1, vec2(80, 80))
  room.tab.finger_up()
  put_finger(room, 1, between)
  room.tab.cancel_touch()
  expect_tags(room, twins)

  // The scrap falls a little askew, and its tag is on a hem 18 from its middle.
  put_finger(room, 1, vec2(70, 75))
  room.tab.finger_up()
  found = tags(room)
  expect found.size == 3 and (found[2] - vec2(70, 57)).length() < 10
}

test "a pinch zooms about the fingers and uses no tool, and then one finger moves the view" {
  set_time_limit(4m)
  room = open_phone()
  room.tab.tap("Drip")
  twins = tags(room)
  middle = vec2(70, 45)
  put_finger(room, 1, middle - vec2(10, 0))
  put_finger(room, 2, middle + vec2(10, 0))
  move_finger(room, 1, middle - vec2(20, 0))
  move_finger(room, 2, middle + vec2(20, 0))
  doubled = twins.map(tag => middle + (tag - middle) * 2)
  expect_tags(room, doubled)

  room.tab.finger_up(finger: 2)
  move_finger(room, 1, middle + vec2(-30, 14))
  room.tab.finger_up(finger: 1)
  expect_tags(room, doubled.map(tag => tag + vec2(-10, 14)))

  // Pinching in goes no farther than the whole pen.
  put_finger(room, 1, between - vec2(50, 0))
  put_finger(room, 2, between + vec2(50, 0))
  move_finger(room, 2, between - vec2(35, 0))
  room.tab.finger_up(finger: 2)
  room.tab.finger_up(finger: 1)
  expect_tags(room, twins)
  expect room.tab.has_text(css(".hint"), " 24 drops left.")
}

test "the second finger of a pinch doesn't lift the cloth that it lands on" {
  set_time_limit(4m)
  room = open_phone()
  twins = tags(room)
  put_finger(room, 1, between)
  put_finger(room, 2, on_b)
  move_finger(room, 2, between + (on_b - between) * 1.5)
  expect_tags(room, twins.map(tag => between + (tag - between) * 1.5))
}

test "a cloth stays with the finger that slides it, whatever another does" {
  set_time_limit(4m)
  room = open_phone()
  room.tab.tap("Slide")
  twins = tags(room)
  put_finger(room, 1, on_a)
  put_finger(room, 2, on_b)
  move_finger(room, 2, on_b + vec2(10, 20))
  room.tab.finger_up(finger: 2)
  expect_tags(room, twins)

  move_finger(room, 1, on_a + vec2(12, 20))
  expect_tags(room, [twins[0] + vec2(12, 20), twins[1]])
}

test "an interrupted touch lets go of a cloth, and the next can carry it over the fence" {
  set_time_limit(4m)
  room = open_phone()
  twins = tags(room)
  put_finger(room, 1, on_a)
  expect_tags(room, [twins[1]])
  room.tab.cancel_touch()
  expect_tags(room, twins)

  put_finger(room, 1, on_b)
  move_finger(room, 1, vec2(119, 104))
  room.tab.finger_up()
  expect_tags(room, [twins[0]])
  room.tab.tap("Open the notebook")
  expect room.tab.texts(css("dialog .crowds .letter")) == ["A"]
}

// ## A finger that lands on a cloth

const beside_middle_of_b = vec2(8, 0)
const nothing_tried = "Now, how little does it take to make the whole crowd move?"

fn open_chosen() -> Visit {
  room = open_room(390, 800, seed: 14, has_touch: true)
  room.let_crowd_choose()
  room
}

// What the notebook shows at these targets.
fn look_up(room: Visit, selector: Str) -> List<Text> {
  wait(300ms)
  room.tab.tap("Open the notebook")
  found = room.tab.texts(css("dialog :is({selector})"))
  room.tab.tap("Close")
  found
}

// Two fingers land on B, one after the other, and spread to `reach` each side of its middle.
fn spread_on_b(room: Visit, delay: Duration, reach: F32) {
  put_finger(room, 1, on_b + beside_middle_of_b)
  wait(delay)
  put_finger(room, 2, on_b - beside_middle_of_b)
  move_finger(room, 1, on_b + vec2(reach, 0))
  move_finger(room, 2, on_b - vec2(reach, 0))
}

fn lift_both_fingers(room: Visit) {
  for finger in 1..=2 { room.tab.finger_up(finger: finger) }
}

test "a pinch on the crowd's cloth looks closer, and isn't a try" {
  set_time_limit(8m)
  button = each("Lift", "Slide", "Hurry")
  room = open_chosen()
  room.tab.tap(button)
  twins = tags(room)
  spread_on_b(room, 100ms, 16)
  doubled = twins.map(tag => on_b + (tag - on_b) * 2)
  expect_tags(room, doubled)
  lift_both_fingers(room)
  expect_tags(room, doubled)
  expect look_up(room, ".task") == [nothing_tried]
}

test "a wide pinch doesn't throw a cloth over the fence" {
  set_time_limit(8m)
  room = open_chosen()
  spread_on_b(room, 100ms, 45)
  lift_both_fingers(room)
  expect look_up(room, ".letter, .task") == ["A", "B", nothing_tried]
}

test "a second finger that comes half a second late does nothing" {
  set_time_limit(8m)
  room = open_chosen()
  twins = tags(room)
  spread_on_b(room, 500ms, 16)
  expect_tags(room, [twins[0]])
  lift_both_fingers(room)
  found = tags(room)
  expect (found[0] - twins[0]).length() < 1 and (found[1] - twins[1] - vec2(8, 0)).length() < 2
  expect look_up(room, ".task") == ["You've tried 1 lift so far."]
}

test "a touch that's interrupted at once does nothing, but a flick as quick puts a cloth away" {
  set_time_limit(8m)
  room = open_chosen()
  twins = tags(room)
  put_finger(room, 1, on_b)
  wait(100ms)
  room.tab.cancel_touch()
  expect_tags(room, twins)
  expect look_up(room, ".task") == [nothing_tried]

  put_finger(room, 1, on_b)
  move_finger(room, 1, vec2(119, 104))
  wait(90ms)
  room.tab.finger_up()
  expect look_up(room, ".letter, .task") == ["A", "You've tried 1 lift so far."]
}
