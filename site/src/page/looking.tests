// Helpers for the tests that open the page and look at its picture.
import shading { Vec2, vec2 }
import test_tabs { BrowserTab, TestColor, css, open_blank_tab, wait }
import ../world { World }
import ./viewport { Viewport }

// Drawing is slow without a real GPU, so it stays off until `look` is called.
pub fn open_room(width: Int = 900, height: Int = 600) -> BrowserTab {
  tab = open_blank_tab()
  tab.add_gpu()
  tab.resize(width, height)
  tab.set_gpu_drawing(false)
  tab.visit("/?seed=1")
  wait(50ms)
  tab
}

// Draws the next two frames. They stay on the canvas for `color_on_floor` to read.
pub fn look(tab: BrowserTab) {
  tab.set_gpu_drawing(true)
  wait(35ms)
}

// Lets the world run unseen, and then looks at it.
pub fn pass_time(tab: BrowserTab, time: Duration) {
  tab.set_gpu_drawing(false)
  wait(time)
  look(tab)
}

// What the page's world is like after this long untouched, to within a step or two. The extra steps
// are those that pass while it's opened and looked at.
pub fn twin_after(time: Duration) -> World {
  var twin = World.new(1)
  for _ in 0..time.ms() * world.steps_per_second / 1000 + 4 { twin.step() }
  twin
}

// Where a place on the floor is in the window, before any zooming.
pub fn in_window(tab: BrowserTab, on_floor: Vec2) -> (F64, F64) {
  (canvas, stage) = (tab.bounding_box(css("canvas")), tab.bounding_box(css(".stage")))
  var viewport = Viewport()
  viewport.resize(
    vec2(F32(canvas.width), F32(canvas.height)),
    vec2(F32(stage.x), F32(stage.y)),
    vec2(F32(stage.width), F32(stage.height)),
  )
  shown = viewport.to_window(on_floor)
  (F64(shown.x), F64(shown.y))
}

pub fn color_on_floor(tab: BrowserTab, at: Vec2) -> TestColor {
  (x, y) = in_window(tab, at)
  tab.color_at(css("canvas"), x, y)
}

pub fn brightness(color: TestColor) -> Int { (Int(color.r) + color.g + color.b) / 3 }

pub fn is_sunny_pine(color: TestColor) -> Bool {
  color.r > 200 and color.r > color.g > color.b > 80
}

// How much redder than blue a color is. Pine is warm even in shadow, and a shell is gray.
pub fn warmth(color: TestColor) -> Int { Int(color.r) - color.b }

// A shell has yellow speckles and a glint, so this tries three points that all lie well inside it.
pub fn shows_shell(tab: BrowserTab, at: Vec2) -> Bool {
  [vec2(0.2, 0.4), vec2(-0.4, 0), vec2(0.3, -0.3)].any(
    offset => warmth(color_on_floor(tab, at + offset)) < 40
  )
}

// Colors from a grid of points a unit apart, which is enough to hold a whole repeat of a pattern.
pub fn swatch(tab: BrowserTab, middle: Vec2) -> List<TestColor> {
  List.filled_by(49, k => color_on_floor(tab, middle + vec2(F32(k % 7 - 3), F32(k / 7 - 3))))
}

pub fn shows_gingham(tab: BrowserTab, at: Vec2) -> Bool {
  swatch(tab, at).count(color => Int(color.r) > 2 * Int(color.g) and color.g < Int(color.b) + 20)
    >= 5
}
