import shading { vec2 }
import test_tabs { open_tab, wait }
import ./page/looking {
  brightness, color_on_floor, is_sunny_pine, look, open_room, pass_time, shows_gingham, shows_shell,
  twin_after,
}

with test_tabs

test "the pen has a sunny floor, a window bar's shadow and a fence, in a wide window or a tall one" {
  set_time_limit(2m)
  (width, height) = each((900, 600), (400, 760))
  tab = open_room(width, height)
  look(tab)
  sunny = color_on_floor(tab, vec2(80, 8))
  expect is_sunny_pine(sunny)
  expect brightness(color_on_floor(tab, vec2(80, 50))) < brightness(sunny) - 40

  // The first block along the top is red, and the third is blue.
  (red, blue) = (color_on_floor(tab, vec2(3, -2.5)), color_on_floor(tab, vec2(32, -2.5)))
  expect red.r > Int(red.b) + 80 and blue.b > Int(blue.r) + 60
}

test "woodlice are drawn where they are, and move on from there" {
  set_time_limit(2m)
  tab = open_room()
  look(tab)
  twin = twin_after(0s)

  // The orange and the spotted ones aren't gray.
  gray = twin.lice.filter(louse => louse.id % 24 is not 7 | 14).map(louse => louse.at)
  places = gray.filter(at => twin.fort.cloths.all(cloth => (cloth.pose.at - at).length() > 32))
  expect places.size > 20
  expect places.all(at => shows_shell(tab, at))

  pass_time(tab, 2s)
  expect places.count(at => shows_shell(tab, at)) < places.size / 2
}

test "two gingham cloths lie on the floor, with a gap between them" {
  set_time_limit(2m)
  tab = open_room()
  look(tab)
  expect [10, 41, 80, 119, 150].map(x => shows_gingham(tab, vec2(F32(x), 42)))
    == [false, true, false, true, false]
}

test "a browser with no GPU is told what it lacks" {
  tab = open_tab("/")
  wait(100ms)
  expect tab.is_visible("This page needs a browser with WebGPU.")
}
