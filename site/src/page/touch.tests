// Fingers on a phone, where the pen is turned on end. The cloths' tags show where the view is, so
// none of these has to draw.
import random { Rng }
import shading { Vec2, direction, vec2 }
import test_tabs { css, wait }
import ../room/pen
import ../testing/landmarks { on_a, on_b }
import ../testing/visit { Visit, open_room }
import ./tools { Tool }

with test_tabs

const between = vec2(80, 50)

fn open_phone() -> Visit { open_room(390, 800, has_touch: true) }

// A finger's place is where that part of the floor showed before any zooming.
fn put_finger(room: Visit, finger: Int, at: Vec2) {
  shown = room.viewport.to_window(at)
  room.tab.finger_down(css("canvas"), F64(shown.x), F64(shown.y), finger: finger)
}

fn move_finger(room: Visit, finger: Int, to: Vec2) {
  shown = room.viewport.to_window(to)
  room.tab.finger_move(css("canvas"), F64(shown.x), F64(shown.y), finger: finger)
}

// Where each tag comes to be pinned, measured as a finger's place is. The pin is three quarters of
// the way down it, and a lifted cloth has none.
fn tags(room: Visit) -> List<Vec2> {
  wait(1.5s)
  List.filled_by(room.tab.count(css(".tag")), k => {
    box = room.tab.bounding_box(css(".tag:nth-child({k + 1})"))
    room.viewport.to_floor(vec2(F32(box.x + box.width / 2.0), F32(box.y + box.height * 0.75)))
  })
}

fn expect_tags(room: Visit, places: [Vec2]) {
  found = tags(room)
  expect found.size == places.size
  for k, place in places { expect (found[k] - place).length() < 1 }
}

test "a finger's tap uses the tool once, where it lands, but a drag or an interrupted touch doesn't" {
  set_time_limit(4m)
  room = open_phone()
  room.tab.tap("Drape")
  twins = tags(room)
  put_finger(room, 1, between)
  move_finger(room, 1, vec2(80, 80))
  room.tab.finger_up()
  put_finger(room, 1, between)
  room.tab.cancel_touch()
  expect_tags(room, twins)

  // The scrap falls a little askew, and its tag is on a hem 18 from its middle.
  put_finger(room, 1, vec2(70, 75))
  room.tab.finger_up()
  found = tags(room)
  expect found.size == 3 and (found[2] - vec2(70, 57)).length() < 10
}

test "a pinch zooms about the fingers and uses no tool, and then one finger moves the view" {
  set_time_limit(4m)
  room = open_phone()
  room.tab.tap("Drip")
  twins = tags(room)
  middle = vec2(70, 45)
  put_finger(room, 1, middle - vec2(10, 0))
  put_finger(room, 2, middle + vec2(10, 0))
  move_finger(room, 1, middle - vec2(20, 0))
  move_finger(room, 2, middle + vec2(20, 0))
  doubled = twins.map(tag => middle + (tag - middle) * 2)
  expect_tags(room, doubled)

  room.tab.finger_up(finger: 2)
  move_finger(room, 1, middle + vec2(-30, 14))
  room.tab.finger_up(finger: 1)
  expect_tags(room, doubled.map(tag => tag + vec2(-10, 14)))

  // Pinching in goes no farther than the whole pen.
  put_finger(room, 1, between - vec2(50, 0))
  put_finger(room, 2, between + vec2(50, 0))
  move_finger(room, 2, between - vec2(35, 0))
  room.tab.finger_up(finger: 2)
  room.tab.finger_up(finger: 1)
  expect_tags(room, twins)
  expect room.tab.has_text(css(".hint"), " 24 drops left.")
}

test "the second finger of a pinch doesn't lift the cloth that it lands on" {
  set_time_limit(4m)
  room = open_phone()
  twins = tags(room)
  put_finger(room, 1, between)
  put_finger(room, 2, on_b)
  move_finger(room, 2, between + (on_b - between) * 1.5)
  expect_tags(room, twins.map(tag => between + (tag - between) * 1.5))
}

test "a cloth stays with the finger that slides it, whatever another does" {
  set_time_limit(4m)
  room = open_phone()
  room.tab.tap("Slide")
  twins = tags(room)
  put_finger(room, 1, on_a)
  wait(260ms)
  put_finger(room, 2, on_b)
  move_finger(room, 2, on_b + vec2(10, 20))
  room.tab.finger_up(finger: 2)
  expect_tags(room, twins)

  move_finger(room, 1, on_a + vec2(12, 20))
  expect_tags(room, [twins[0] + vec2(12, 20), twins[1]])
}

test "an interrupted touch lets go of a cloth, and the next can carry it over the fence" {
  set_time_limit(4m)
  room = open_phone()
  twins = tags(room)
  put_finger(room, 1, on_a)
  expect_tags(room, [twins[1]])
  room.tab.cancel_touch()
  expect_tags(room, twins)

  put_finger(room, 1, on_b)
  move_finger(room, 1, vec2(119, 104))
  room.tab.finger_up()
  expect_tags(room, [twins[0]])
  room.tab.tap("Open the notebook")
  expect room.tab.texts(css("dialog .crowds .letter")) == ["A"]
}

// ## A finger that lands on a cloth

const beside_middle_of_b = vec2(8, 0)
const nothing_tried = "Now, how little does it take to make the whole crowd move?"

fn open_chosen() -> Visit {
  room = open_room(390, 800, seed: 14, has_touch: true)
  room.let_crowd_choose()
  room
}

// What the notebook shows at these targets.
fn look_up(room: Visit, selector: Str) -> List<Text> {
  wait(300ms)
  room.tab.tap("Open the notebook")
  found = room.tab.texts(css("dialog :is({selector})"))
  room.tab.tap("Close")
  found
}

// Two fingers land on B, one after the other, and spread to `reach` each side of its middle.
fn spread_on_b(room: Visit, delay: Duration, reach: F32) {
  put_finger(room, 1, on_b + beside_middle_of_b)
  wait(delay)
  put_finger(room, 2, on_b - beside_middle_of_b)
  move_finger(room, 1, on_b + vec2(reach, 0))
  move_finger(room, 2, on_b - vec2(reach, 0))
}

fn lift_both_fingers(room: Visit) {
  for finger in 1..=2 { room.tab.finger_up(finger: finger) }
}

test "a pinch on the crowd's cloth looks closer, and isn't a try" {
  set_time_limit(8m)
  button = each("Lift", "Slide", "Hurry")
  room = open_chosen()
  room.tab.tap(button)
  twins = tags(room)
  spread_on_b(room, 100ms, 16)
  doubled = twins.map(tag => on_b + (tag - on_b) * 2)
  expect_tags(room, doubled)
  lift_both_fingers(room)
  expect_tags(room, doubled)
  expect look_up(room, ".task") == [nothing_tried]
}

test "a wide pinch doesn't throw a cloth over the fence" {
  set_time_limit(8m)
  room = open_chosen()
  spread_on_b(room, 100ms, 45)
  lift_both_fingers(room)
  expect look_up(room, ".letter, .task") == ["A", "B", nothing_tried]
}

test "a second finger that comes half a second late does nothing" {
  set_time_limit(8m)
  room = open_chosen()
  twins = tags(room)
  spread_on_b(room, 500ms, 16)
  expect_tags(room, [twins[0]])
  lift_both_fingers(room)
  found = tags(room)
  expect (found[0] - twins[0]).length() < 1 and (found[1] - twins[1] - vec2(8, 0)).length() < 2
  expect look_up(room, ".task") == ["You've tried 1 lift so far."]
}

test "a touch that's interrupted at once does nothing, but a flick as quick puts a cloth away" {
  set_time_limit(8m)
  room = open_chosen()
  twins = tags(room)
  put_finger(room, 1, on_b)
  wait(100ms)
  room.tab.cancel_touch()
  expect_tags(room, twins)
  expect look_up(room, ".task") == [nothing_tried]

  put_finger(room, 1, on_b)
  move_finger(room, 1, vec2(119, 104))
  wait(90ms)
  room.tab.finger_up()
  expect look_up(room, ".letter, .task") == ["A", "You've tried 1 lift so far."]
}

// How many cloths are on the floor a fifth of a second from now. A lift takes an eighth.
fn soon_down(room: Visit) -> Int {
  wait(200ms)
  room.tab.count(css(".tag"))
}

test "a mouse and the keys take hold at once, and each finger has a whole wait of its own" {
  set_time_limit(4m)
  room = open_phone()
  room.point_at(on_b)
  room.tab.pointer_down()
  expect soon_down(room) == 1
  room.tab.pointer_up()
  expect tags(room).size == 2

  for _ in 0..10 { room.tab.press("up") }
  room.tab.press("x")
  expect soon_down(room) == 1
  room.tab.press("x")
  expect tags(room).size == 2

  put_finger(room, 1, on_b)
  expect soon_down(room) == 2
  room.tab.cancel_touch()
  put_finger(room, 1, on_b)
  wait(40ms)
  expect soon_down(room) == 2
  expect soon_down(room) == 1
}

test "a quick tap on a cloth is a try, with the tool that the finger landed with" {
  set_time_limit(8m)
  room = open_chosen()
  put_finger(room, 1, on_b)
  room.tab.press("6")
  room.tab.finger_up()
  expect tags(room).size == 2 and look_up(room, ".task") == ["You've tried 1 lift so far."]
}

test "a finger takes hold where it landed, whether it's dragged or creeps while it waits" {
  set_time_limit(4m)
  shift = each(vec2(12, 20), vec2(1.5, 0))
  room = open_phone()
  room.tab.tap("Slide")
  twins = tags(room)
  put_finger(room, 1, on_a)
  move_finger(room, 1, on_a + shift)
  expect_tags(room, [twins[0] + shift, twins[1]])
}

test "a finger that has been dragged keeps its cloth, however soon another lands" {
  set_time_limit(4m)
  room = open_phone()
  twins = tags(room)
  put_finger(room, 1, on_a)
  move_finger(room, 1, on_a + vec2(6, 0))
  put_finger(room, 2, between)
  move_finger(room, 2, on_b)
  expect_tags(room, [twins[1]])
}

// ## Any pinch

// The first finger trembles a little before the second lands, and both then go to their `ends`.
data Pinch {
  tool: Tool,
  starts: List<Vec2>,
  tremble: Vec2,
  delay: Duration,
  ends: List<Vec2>,
  first_to_leave: Int?,
}

// Half of the fingers land on a cloth, and some end up over the fence. If neither is the first to
// leave, the touch is interrupted.
fn draw_pinch(edit rng: Rng) -> Pinch {
  Pinch {
    tool: if rng.chance(0.8) { [Tool.lift, :slide][rng.below(2)] } else { Tool.all[rng.below(7)] },
    starts: List.filled_by(2, _ => {
      anywhere = pen.random_place(edit rng, 0)
      if rng.chance(0.5) { anywhere } else { [on_a, on_b][rng.below(2)] + (anywhere - between) / 5 }
    }),
    tremble: direction(F32(rng.below(7))),
    delay: Duration.from_ms(rng.below(241)),
    ends: List.filled_by(2, _ => pen.random_place(edit rng, -6)),
    first_to_leave: [some(1), some(2), none][rng.below(3)],
  }
}

fn make_pinch(room: Visit, pinch: Pinch) {
  put_finger(room, 1, pinch.starts[0])
  move_finger(room, 1, pinch.starts[0] + pinch.tremble)
  wait(pinch.delay)
  put_finger(room, 2, pinch.starts[1])
  wait(300ms)
  for k, end in pinch.ends { move_finger(room, k + 1, end) }
  if pinch.first_to_leave is some(finger) {
    room.tab.finger_up(finger: finger)
    room.tab.finger_up(finger: 3 - finger)
  } else {
    room.tab.cancel_touch()
  }
}

// All that the notebook and the tags say once the crowd has chosen. The first entry tells of any
// try, and the water and the chart would differ if one woodlouse had been startled.
fn seen_after(pinches: [Pinch], is_touched: Bool) -> List<Text> {
  room = open_room(390, 800, seed: 14, has_touch: true)
  room.hurry()
  for pinch in pinches {
    room.tab.press(pinch.tool.key)
    if is_touched { make_pinch(room, pinch) } else { wait(pinch.delay + 300ms) }
    for _ in 0..4 { room.tab.press("-") }
  }

  wait(16s - Duration.from_ms(pinches.sum(pinch => pinch.delay.ms() + 300)))
  seen = ["{tags(room)}"] + look_up(room, "li, .task")
  room.tab.close()
  seen
}

test "wherever two fingers land and go, the room ends up just as one that nobody touched" {
  set_time_limit(16m)
  var rng = random.new(1)
  pinches = List.filled_by(24, _ => draw_pinch(edit rng))
  untouched = seen_after(pinches, false)
  expect untouched.has("The crowd chose cloth B. It took 1 min 3 s, with no help.")
  expect seen_after(pinches, true) == untouched
}

test "a pinch leaves a cloth with the keys, even over the fence, but a tap takes it from them" {
  set_time_limit(4m)
  room = open_phone()
  for (key, times) in [("up", 10), ("x", 1), ("left", 15)] {
    for _ in 0..times { room.tab.press(key) }
  }

  spread_on_b(room, 100ms, 16)
  lift_both_fingers(room)
  expect tags(room).size == 1 and room.tab.is_visible(css(".keyed-hand"))
  expect look_up(room, ".letter") == ["A", "B"]

  put_finger(room, 1, vec2(119, 100))
  room.tab.finger_up()
  expect look_up(room, ".letter") == ["B"] and not room.tab.is_visible(css(".keyed-hand"))
}
