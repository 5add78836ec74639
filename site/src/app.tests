import shading { direction, vec2 }
import test_tabs { css, open_tab, wait }
import ./testing/landmarks { on_a }
import ./testing/looking {
  brightness, color_at, look, shows_crumb, shows_gingham, shows_shell, shows_sunny_pine,
  shows_water, twin_after, warmth,
}
import ./testing/visit { Visit, hurry_for, open_room }

with test_tabs

test "the pen has a sunny floor, a window bar's shadow and a fence, in a wide window or a tall one" {
  set_time_limit(3m)
  (width, height) = each((900, 600), (400, 760))
  room = open_room(width, height)
  look(room)
  expect shows_sunny_pine(room, vec2(90, 8))
  expect brightness(color_at(room, vec2(80, 50))) < brightness(color_at(room, vec2(90, 8))) - 40

  // The first block along the top is red, and the third is blue.
  expect warmth(color_at(room, vec2(3, -2.5))) > 80 and warmth(color_at(room, vec2(32, -2.5))) < -60
}

test "woodlice are drawn where they are, and move on from there" {
  set_time_limit(3m)
  room = open_room()
  look(room)
  twin = twin_after(0s)

  // The orange and the spotted ones aren't gray.
  gray = twin.lice.filter(louse => louse.id % 24 is not 7 | 14).map(louse => louse.at)
  places = gray.filter(at => twin.fort.cloths.all(cloth => (cloth.pose.at - at).length() > 32))
  expect places.size > 20
  expect places.all(at => shows_shell(room, at))

  room.pass_time(2s)
  look(room)
  expect places.count(at => shows_shell(room, at)) < places.size / 2
}

test "a woodlouse's body is long in the direction that it's heading" {
  set_time_limit(3m)
  room = open_room()
  look(room)
  twin = twin_after(0s)
  loners = twin.lice.filter(louse => {
    louse.id % 24 is not 7 | 14
      and twin.lice.count(other => (other.at - louse.at).length() < 7) == 1
      and twin.fort.cloths.all(cloth => (cloth.pose.at - louse.at).length() > 32)
  })

  // These points are inside the tail of the shell, and as far again from its middle but to one
  // side.
  at_tail = loners.count(
    louse => warmth(color_at(room, louse.at - louse.forward() * louse.length * 0.38)) < 50
  )
  at_side = loners.count(louse => {
    warmth(color_at(room, louse.at + louse.forward().perpendicular() * louse.length * 0.38)) < 50
  })

  expect loners.size >= 8 and at_tail * 4 >= loners.size * 3 and at_side * 3 <= loners.size
}

test "two gingham cloths lie on the floor, with a gap between them" {
  set_time_limit(3m)
  room = open_room()
  look(room)
  expect [10, 41, 80, 119, 150].map(x => shows_gingham(room, vec2(F32(x), 42)))
    == [false, true, false, true, false]
}

test "a copper coin lies in a cool puddle" {
  set_time_limit(3m)
  room = open_room()
  look(room)
  (coin, puddle, dry) = (vec2(74, 12), vec2(78.6, 12), vec2(86, 12))
  expect shows_water(room, puddle) and not shows_water(room, dry)
  expect warmth(color_at(room, coin)) > 50
}

test "each crumb is drawn where it lies, with a shadow beside it" {
  set_time_limit(3m)
  room = open_room()
  look(room)
  places = twin_after(0s).crumbs.all.map(crumb => crumb.at)
  expect places.size == 6 and places.all(at => shows_crumb(room, at))
  expect not shows_crumb(room, vec2(90, 8))
}

test "by night the floor is blue, the fairy lights are on, and a crowd shows through its cloth" {
  set_time_limit(16m)
  room = open_room()
  room.hurry()
  hurry_for(260s)
  room.tab.click("Hurry")
  room.tab.set_frame_rate(60)
  wait(50ms)
  look(room)
  expect warmth(color_at(room, vec2(70, 30))) < -20
  around_corner = List.filled_by(8, k => vec2(-2.5, -2.5) + direction(F32(k) * 0.785) * 1.1)
  expect around_corner.any(at => brightness(color_at(room, at)) > 200)

  // The twin cloths have the same print, so only the sleepers can make one the darker.
  twin = twin_after(260s)
  sleepers = twin.lice.filter(louse => louse.activity == :resting).map(louse => louse.at)
  home = (twin.census().crowd else panic("no crowd has settled")).middle
  to_other = vec2(if home.x < 80 { 78 } else { -78 }, 0)
  under = sleepers.filter(at => (at - home).length() < 14)
  over_sleepers = under.sum(at => brightness(color_at(room, at)))
  expect under.size > 10
    and over_sleepers * 10 < under.sum(at => brightness(color_at(room, at + to_other))) * 8
}

test "the picture comes back after the GPU is lost, with the cloths where they were left" {
  set_time_limit(3m)
  room = open_room()
  room.drag(on_a, vec2(41, 25))
  room.tab.pointer_up()
  room.point_at(vec2(80, 90))
  room.tab.lose_gpu(missing_for: 1s)
  wait(3s)
  look(room)
  expect shows_gingham(room, vec2(41, 15)) and not shows_gingham(room, vec2(41, 60))
}

test "a browser with no GPU is told what it lacks" {
  tab = open_tab("/")
  wait(100ms)
  expect tab.is_visible("This page needs a browser with WebGPU.")
}

// ## Starting again

fn expect_kept(room: Visit, entries: Int, drops: Int) {
  wait(300ms)
  expect room.tab.count(css("dialog")) == 0 and room.tab.count(css(".entry")) == entries
  expect room.tab.has_text(css(".hint"), " {drops} drops left.")
}

test "Start again asks first, and only one answer clears anything" {
  set_time_limit(12m)
  room = open_room(1200, 700, seed: 14)
  room.let_crowd_choose()
  for _ in 0..2 { room.tap("Drip", vec2(80, 20)) }
  room.tab.click("Start again")
  expect room.tab.has_text(css("dialog"), "Start again? This clears the cloths and the diary.")
  expect room.tab.texts(css(".confirm-buttons button")) == ["Keep playing", "Clear it all"]
  expect room.tab.is_focused("Keep playing")

  // X does nothing, even once the focus has gone with the toast that announced the entry.
  room.tab.press("x")
  room.tab.click(css(".toast button"))
  wait(500ms)
  room.tab.press("x")

  // The world goes on behind the question.
  water = room.tab.texts(css(".waters strong"))
  wait(2s)
  expect room.tab.texts(css(".waters strong")) != water
  room.tab.click("Keep playing")
  expect_kept(room, 1, 22)

  room.tab.click("Start again")
  room.tab.press("escape")
  expect_kept(room, 1, 22)

  room.tab.click("Start again")
  room.tab.click("Clear it all")
  expect_kept(room, 0, 24)
}

test "starting again stops watching a woodlouse, but keeps the tool and the switches" {
  set_time_limit(4m)
  room = open_room(1200, 700)
  room.tap("Watch", vec2(134, 94))
  expect room.tab.texts(css(".louse-card strong")) == ["Gorse"]
  for button in ["See through", "Hurry", "Start again", "Clear it all"] { room.tab.click(button) }
  wait(300ms)
  expect room.tab.count(css(".louse-card")) == 0
  expect room.tab.texts(css("[aria-pressed=true]")) == ["See through", "Hurry", "Watch"]
}

test "a stray tap doesn't answer the question, or let the keys use a tool behind it" {
  set_time_limit(8m)
  room = open_room(390, 800, has_touch: true)
  room.tab.tap("Drip")
  room.tab.tap("Start again")

  // One tap is on the question's margin, and one above it, on the backdrop.
  for y in [10.0, -100.0] {
    room.tab.finger_down(css("dialog"), 20.0, y)
    room.tab.finger_up()
    for _ in 0..4 {
      for key in ["x", "left", "tab"] { room.tab.press(key) }
    }
  }

  expect room.tab.count(css(".keyed-hand")) == 0
  room.tab.tap("Keep playing")
  expect_kept(room, 0, 24)
  room.tab.press("x")
  expect_kept(room, 0, 23)
}
