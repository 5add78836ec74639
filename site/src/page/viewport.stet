// Which part of the floor the window shows. Places in the window are in CSS pixels.
import shading { Camera2d, Vec2, vec2 }
import ../room/pen

// The fence and a strip of floor show on every side of the pen.
const framed_size = pen.size + 14
const most_zoom: F32 = 5

// The stage is the part of the window that no panel covers, and `focus` is the place on the floor
// that's at its middle.
pub type Viewport {
  window: Vec2 = vec2(1, 1),
  stage_middle: Vec2 = vec2(0.5, 0.5),
  stage_size: Vec2 = vec2(1, 1),
  pub readonly focus: Vec2 = pen.center,
  pub readonly zoom: F32 = 1,
}

pub fn Viewport.new() -> Viewport { Viewport {} }

pub fn Viewport.resize(edit self, window: Vec2, stage_corner: Vec2, stage_size: Vec2) {
  @window = window.max(vec2(1, 1))
  @stage_size = stage_size.max(vec2(1, 1))
  @stage_middle = stage_corner + stage_size / 2
}

// On a tall stage, the pen is turned a quarter turn clockwise to fit.
pub fn Viewport.is_turned(self) -> Bool { @stage_size.y > @stage_size.x }

fn Viewport.upright(self, size: Vec2) -> Vec2 {
  if @is_turned() { vec2(size.y, size.x) } else { size }
}

// Pixels for each unit of floor.
pub fn Viewport.scale(self) -> F32 {
  fit = @upright(@stage_size) / framed_size
  min(fit.x, fit.y) * @zoom
}

pub fn Viewport.to_floor(self, in_window: Vec2) -> Vec2 {
  offset = (in_window - @stage_middle) / @scale()
  @focus + (if @is_turned() { vec2(offset.y, -offset.x) } else { offset })
}

pub fn Viewport.to_window(self, on_floor: Vec2) -> Vec2 {
  offset = (on_floor - @focus) * @scale()
  @stage_middle + (if @is_turned() { vec2(-offset.y, offset.x) } else { offset })
}

// How far a place in the window is from each edge of the stage. It's negative beyond that edge.
pub data Margins { left: F32, right: F32, top: F32, bottom: F32 }

pub fn Viewport.margins(self, in_window: Vec2) -> Margins {
  from_middle = in_window - @stage_middle
  (before, after) = (@stage_size / 2 + from_middle, @stage_size / 2 - from_middle)
  Margins { left: before.x, right: after.x, top: before.y, bottom: after.y }
}

pub fn Viewport.camera(self) -> Camera2d {
  size = @upright(@window) / @scale()
  Camera2d { top_left: @to_floor(@window / 2) - size / 2, size }
}

// What was at `from` in the window moves to `to`, and everything grows around it. The view can only
// stray from the middle of the pen as it's zoomed in.
pub fn Viewport.follow(edit self, from: Vec2, to: Vec2, growth: F32) {
  held = @to_floor(from)
  @zoom = (@zoom * growth).clamp(1, most_zoom)
  leeway = framed_size / 2 * (1 - 1 / @zoom)
  @focus = (@focus + held - @to_floor(to)).max(pen.center - leeway).min(pen.center + leeway)
}

// Moves the view no farther than it takes to have a place `margin` pixels inside the stage.
pub fn Viewport.keep_in_sight(edit self, on_floor: Vec2, margin: F32) {
  shown = @to_window(on_floor)
  reach = (@stage_size / 2 - margin).max(Vec2.zero())
  in_sight = shown.max(@stage_middle - reach).min(@stage_middle + reach)
  if in_sight != shown { @follow(shown, in_sight, 1) }
}
