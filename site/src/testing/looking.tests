// What the page's picture shows at a place on the floor.
import shading { Vec2, vec2 }
import test_tabs { TestColor, css, wait }
import ../world { World }
import ./visit { Visit }

// Draws the next two frames. They stay on the canvas for `color_at` to read.
pub fn look(room: Visit) {
  room.tab.set_gpu_drawing(true)
  wait(35ms)
}

// What the page's world is like after this long untouched, to within a step or two. The extra steps
// are those that pass while it's opened and looked at.
pub fn twin_after(time: Duration) -> World {
  var twin = World.new(1)
  for _ in 0..time.ms() * world.steps_per_second / 1000 + 4 { twin.step() }
  twin
}

pub fn color_at(room: Visit, at: Vec2) -> TestColor {
  shown = room.viewport.to_window(at)
  room.tab.color_at(css("canvas"), F64(shown.x), F64(shown.y))
}

pub fn brightness(color: TestColor) -> Int { (Int(color.r) + color.g + color.b) / 3 }

// How much redder than blue a color is. Pine is warm even in shadow, and a shell is gray.
pub fn warmth(color: TestColor) -> Int { Int(color.r) - color.b }

pub fn shows_sunny_pine(room: Visit, at: Vec2) -> Bool {
  color = color_at(room, at)
  color.r > 200 and color.r > color.g > color.b > 80 and warmth(color) > 60
}

// A shell has yellow speckles and a glint, so this tries three points that all lie well inside it.
pub fn shows_shell(room: Visit, at: Vec2) -> Bool {
  [vec2(0.2, 0.4), vec2(-0.4, 0), vec2(0.3, -0.3)].any(
    offset => warmth(color_at(room, at + offset)) < 40
  )
}

// Points that are spread over a whole repeat of a pattern.
pub fn swatch(middle: Vec2) -> List<Vec2> {
  List.filled_by(9, k => middle + vec2(F32(k % 3 - 1), F32(k / 3 - 1)) * 2)
}

pub fn shows_gingham(room: Visit, middle: Vec2) -> Bool {
  swatch(middle).any(at => {
    color = color_at(room, at)
    Int(color.r) > 2 * Int(color.g) and color.g < Int(color.b) + 20
  })
}

pub fn shows_water(room: Visit, at: Vec2) -> Bool {
  color = color_at(room, at)
  color.g > color.r and brightness(color) > 110
}

// Bare pine is even in color, but a crumb has a bright side and a shadow.
pub fn shows_crumb(room: Visit, at: Vec2) -> Bool {
  levels = List.filled_by(7, k => brightness(color_at(room, at + vec2(0.5, 0.6) * F32(k - 2))))
  levels.any(bright => levels.any(dark => bright > dark * 4 / 3))
}
