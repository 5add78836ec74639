// A child's visit to the page: opening it, letting time pass, and using the pointer and the keys.
import shading { Vec2, vec2 }
import test_tabs { BrowserTab, css, open_blank_tab, wait }
import ../page/viewport { Viewport }
import ./landmarks { just_over_fence }

// A tab, and where the floor is in it before any zooming.
pub data Visit { tab: BrowserTab, viewport: Viewport }

// Drawing is slow without a real GPU, so it stays off until a test looks at the picture.
pub fn open_room(
  width: Int = 900,
  height: Int = 600,
  seed: Int = 1,
  has_touch: Bool = false,
) -> Visit {
  tab = open_blank_tab()
  if has_touch { tab.add_touch_screen() }
  tab.add_gpu()
  tab.resize(width, height)
  tab.set_gpu_drawing(false)
  tab.visit("/?seed={seed}")
  wait(50ms)

  stage = tab.bounding_box(css(".stage"))
  var viewport = Viewport()
  viewport.resize(
    vec2(F32(width), F32(height)),
    vec2(F32(stage.x), F32(stage.y)),
    vec2(F32(stage.width), F32(stage.height)),
  )
  Visit { tab, viewport }
}

// ## Time

// Lets the world run unseen.
pub fn Visit.pass_time(self, time: Duration) {
  @tab.set_gpu_drawing(false)
  wait(time)
}

// Turns on Hurry, with as few frames as the page can keep up with. Each is then a fifth of a second
// of the room's time.
pub fn Visit.hurry(self) {
  @tab.set_frame_rate(20)
  @tab.click("Hurry")
}

// Waits while a room that's in a hurry goes on for this long.
pub fn hurry_for(room_time: Duration) { wait(room_time / 4) }

// Hurries a room with seed 14 on to just after 63 s, when its crowd chooses B.
pub fn Visit.let_crowd_choose(self) {
  @hurry()
  hurry_for(65s)
  @tab.click("Hurry")
  expect @tab.has_text(css(".toast"), "The crowd chose cloth B.")
}

// ## The pointer

pub fn Visit.point_at(self, at: Vec2) {
  shown = @viewport.to_window(at)
  @tab.point_at(css("canvas"), F64(shown.x), F64(shown.y))
}

pub fn Visit.tap(self, tool: Str, at: Vec2) {
  @pass_time(0s)
  @tab.click(tool)
  @point_at(at)
  @tab.pointer_down()
  @tab.pointer_up()
}

// Presses at one place and moves to another, and is still pressing afterward.
pub fn Visit.drag(self, from: Vec2, to: Vec2) {
  @pass_time(0s)
  @point_at(from)
  @tab.pointer_down()
  @point_at(to)
  wait(700ms)
}

// Presses at one place for this long, in a room that's in a hurry.
pub fn Visit.press_for(self, at: Vec2, room_time: Duration) {
  @point_at(at)
  @tab.pointer_down()
  hurry_for(room_time)
  @tab.pointer_up()
}

// Carries a cloth over the fence in no time at all.
pub fn Visit.put_away(self, at: Vec2) {
  @tab.click("Lift")
  @point_at(at)
  @tab.pointer_down()
  @point_at(just_over_fence)
  @tab.pointer_up()
}

// ## The keys

// Keeps a key down while the keyboard repeats it, and then releases it.
pub fn Visit.hold_key(self, key: Str, repeats: Int) {
  @tab.key_down(key)
  for _ in 0..repeats { @tab.key_repeat(key) }
  @tab.key_up(key)
}
