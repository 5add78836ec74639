// Helpers for the tests that open the page and look at its picture.
import shading { Vec2, vec2 }
import test_tabs { BoundingBox, BrowserTab, TestColor, css, open_blank_tab, wait }
import ../testing/landmarks { just_over_fence }
import ../world { World }
import ./viewport { Viewport }

// A tab, and where the floor is in it before any zooming.
pub data Visit { tab: BrowserTab, viewport: Viewport }

// Drawing is slow without a real GPU, so it stays off until `look` is called.
pub fn open_room(
  width: Int = 900,
  height: Int = 600,
  seed: Int = 1,
  has_touch: Bool = false,
) -> Visit {
  tab = open_blank_tab()
  if has_touch { tab.add_touch_screen() }
  tab.add_gpu()
  tab.resize(width, height)
  tab.set_gpu_drawing(false)
  tab.visit("/?seed={seed}")
  wait(50ms)

  stage = tab.bounding_box(css(".stage"))
  var viewport = Viewport()
  viewport.resize(
    vec2(F32(width), F32(height)),
    vec2(F32(stage.x), F32(stage.y)),
    vec2(F32(stage.width), F32(stage.height)),
  )
  Visit { tab, viewport }
}

// Draws the next two frames. They stay on the canvas for `color_at` to read.
pub fn Visit.look(self) {
  @tab.set_gpu_drawing(true)
  wait(35ms)
}

// Lets the world run unseen.
pub fn Visit.pass_time(self, time: Duration) {
  @tab.set_gpu_drawing(false)
  wait(time)
}

// Hurries a room with seed 14 on to just after 63 s, when its crowd chooses B.
pub fn Visit.let_crowd_choose(self) {
  @tab.set_frame_rate(20)
  @tab.click("Hurry")
  wait(16.25s)
  @tab.click("Hurry")
  expect @tab.has_text(css(".toast"), "The crowd chose cloth B.")
}

// What the page's world is like after this long untouched, to within a step or two. The extra steps
// are those that pass while it's opened and looked at.
pub fn twin_after(time: Duration) -> World {
  var twin = World.new(1)
  for _ in 0..time.ms() * world.steps_per_second / 1000 + 4 { twin.step() }
  twin
}

// ## The pointer

pub fn Visit.point_at(self, at: Vec2) {
  shown = @viewport.to_window(at)
  @tab.point_at(css("canvas"), F64(shown.x), F64(shown.y))
}

pub fn Visit.tap(self, tool: Str, at: Vec2) {
  @pass_time(0s)
  @tab.click(tool)
  @point_at(at)
  @tab.pointer_down()
  @tab.pointer_up()
}

// Presses at one place and moves to another, and is still pressing afterward.
pub fn Visit.drag(self, from: Vec2, to: Vec2) {
  @pass_time(0s)
  @point_at(from)
  @tab.pointer_down()
  @point_at(to)
  wait(700ms)
}

// Carries a cloth over the fence in no time at all.
pub fn Visit.put_away(self, at: Vec2) {
  @tab.click("Lift")
  @point_at(at)
  @tab.pointer_down()
  @point_at(just_over_fence)
  @tab.pointer_up()
}

// ## The keys

// Keeps a key down while the keyboard repeats it, and then releases it.
pub fn Visit.hold_key(self, key: Str, repeats: Int) {
  @tab.key_down(key)
  for _ in 0..repeats { @tab.key_repeat(key) }
  @tab.key_up(key)
}

// ## The layout

pub fn gap_between(a: BoundingBox, b: BoundingBox) -> F64 {
  max(
    max(a.x - b.x - b.width, b.x - a.x - a.width),
    max(a.y - b.y - b.height, b.y - a.y - a.height),
  )
}

// No two of these overlap, and each is wholly in the window.
pub fn Visit.expect_apart(self, selector: Str) {
  boxes = @tab.bounding_boxes(css(selector))
  window = @tab.bounding_box(css("canvas"))
  for k, box in boxes {
    expect box.x >= 0.0 and box.x + box.width <= window.width
    expect box.y >= 0.0 and box.y + box.height <= window.height
    for other in boxes[..k] { expect gap_between(box, other) >= 0.0 }
  }
}

// ## What shows at a place on the floor

pub fn Visit.color_at(self, at: Vec2) -> TestColor {
  shown = @viewport.to_window(at)
  @tab.color_at(css("canvas"), F64(shown.x), F64(shown.y))
}

pub fn brightness(color: TestColor) -> Int { (Int(color.r) + color.g + color.b) / 3 }

// How much redder than blue a color is. Pine is warm even in shadow, and a shell is gray.
pub fn warmth(color: TestColor) -> Int { Int(color.r) - color.b }

pub fn Visit.shows_sunny_pine(self, at: Vec2) -> Bool {
  color = @color_at(at)
  color.r > 200 and color.r > color.g > color.b > 80 and warmth(color) > 60
}

// A shell has yellow speckles and a glint, so this tries three points that all lie well inside it.
pub fn Visit.shows_shell(self, at: Vec2) -> Bool {
  [vec2(0.2, 0.4), vec2(-0.4, 0), vec2(0.3, -0.3)].any(
    offset => warmth(@color_at(at + offset)) < 40
  )
}

// Points that are spread over a whole repeat of a pattern.
pub fn swatch(middle: Vec2) -> List<Vec2> {
  List.filled_by(9, k => middle + vec2(F32(k % 3 - 1), F32(k / 3 - 1)) * 2)
}

pub fn Visit.shows_gingham(self, middle: Vec2) -> Bool {
  swatch(middle).any(at => {
    color = @color_at(at)
    Int(color.r) > 2 * Int(color.g) and color.g < Int(color.b) + 20
  })
}

pub fn Visit.shows_water(self, at: Vec2) -> Bool {
  color = @color_at(at)
  color.g > color.r and brightness(color) > 110
}

// Bare pine is even in color, but a crumb has a bright side and a shadow.
pub fn Visit.shows_crumb(self, at: Vec2) -> Bool {
  levels = List.filled_by(7, k => brightness(@color_at(at + vec2(0.5, 0.6) * F32(k - 2))))
  levels.any(bright => levels.any(dark => bright > dark * 4 / 3))
}
