import shading { vec2 }
import test_tabs { css, wait }
import ../testing/landmarks { just_over_fence }
import ../testing/visit { Visit, open_room }

with test_tabs

const on_bare_floor = vec2(80, 20)

fn open_with(tool_label: Str) -> Visit {
  room = open_room(1200, 700, seed: 14)
  room.tab.click(tool_label)
  room.point_at(on_bare_floor)
  room
}

fn tap_times(room: Visit, times: Int) {
  for _ in 0..times {
    room.tab.pointer_down()
    room.tab.pointer_up()
  }
}

// The last of these taps is refused in these words, and no earlier one is.
fn expect_last_refused(room: Visit, taps: Int, refusal: Str) {
  tap_times(room, taps - 1)
  expect room.tab.count(css(".toast")) == 0
  tap_times(room, 1)
  expect room.tab.count(css(".toast")) == 1 and room.tab.has_text(css(".toast"), refusal)
}

test "the seventh scrap is refused, and so is the 35th crumb" {
  set_time_limit(8m)
  (label, taps, refusal) = each(
    ("Drape", 7, "That's all the cloth there is. Lift one over the fence to put it away."),
    ("Crumb", 35, "That's plenty of crumbs for now."),
  )

  expect_last_refused(open_with(label), taps, refusal)
}

test "the hint counts the drops down to none, and the 25th is refused and adds no water" {
  set_time_limit(8m)
  room = open_with("Drip")
  for (taps, ending) in [(23, " 1 drop left."), (1, " 0 drops left.")] {
    tap_times(room, taps)
    wait(300ms)
    expect room.tab.texts(css(".hint"))[0].ends_with(ending)
  }

  expect room.tab.texts(css(".total strong")) == ["13,153 µL"]
  expect_last_refused(room, 1, "The dropper is empty.")
  wait(300ms)
  expect room.tab.texts(css(".total strong")) == ["13,153 µL"]
}

test "a tap over the fence drapes, drops and drips nothing, and isn't refused" {
  set_time_limit(8m)
  room = open_room(1200, 700, seed: 14)
  room.let_crowd_choose()
  announced = room.tab.texts(css(".toast"))
  for label in ["Drape", "Crumb", "Drip"] { room.tap(label, just_over_fence) }
  wait(300ms)
  expect room.tab.texts(css(".toast")) == announced
  expect room.tab.texts(css(".crowds .letter")) == ["A", "B"]
  expect room.tab.has_text(css(".hint"), " 24 drops left.")
  expect room.tab.is_visible("Now, how little does it take to make the whole crowd move?")
}
