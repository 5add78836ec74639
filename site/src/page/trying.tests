// Tries and going back, as the page shows them. sitting.tests has the long cases.
import shading { vec2 }
import test_tabs { css, wait }
import ./looking { Visit, open_room }

with test_tabs

const on_b = vec2(119, 50)

// A hurried room with seed 14, at 103 s. Each frame from here on is a fifth of a second.
fn open_at_103() -> Visit {
  room = open_room(1200, 700, seed: 14)
  room.tab.set_frame_rate(20)
  room.tab.click("Hurry")
  wait(25.75s)
  room
}

fn hurry_for(room_time: Duration) { wait(room_time / 4) }

fn lift_b_for(room: Visit, room_time: Duration) {
  room.point_at(on_b)
  room.tab.pointer_down()
  hurry_for(room_time)
  room.tab.pointer_up()
}

fn listed(room: Visit) -> List<Text> {
  wait(250ms)
  room.tab.texts(css(".tries li"))
}

test "an entry lists its try, which gets a star once it has moved the crowd" {
  set_time_limit(16m)
  room = open_at_103()
  expect room.tab.count(css(".tries")) == 0
  lift_b_for(room, 20s)
  expect listed(room) == ["Try 1: 1 lift, held 20 s. Still going."]
  expect room.tab.count(css(".star")) == 0

  hurry_for(80s)
  expect listed(room) == ["Try 1: 1 lift, held 20 s. Moved in 1 min 40 s."]
  expect room.tab.count(css(".diary > ol > li:last-child .star")) == 1
  expect room.tab.texts(css(".entry")) == [
    "The crowd moved from B to A. It took 1 lift, over 1 min 40 s.",
    "The crowd chose cloth B. It took 1 min 3 s, with no help.",
  ]
}
