// Where the viewer can see through the cloths. It lets in no light, so the woodlice don't notice.
import shading { Vec2, mix, smoothstep }

// A round window, which is shut when its radius is 0.
pub data Lens { at: Vec2 = Vec2.zero(), radius: F32 = 0 }

// It opens at `goal`, or shuts where it is if there's none.
fn Lens.follow(edit self, goal: Vec2?, open_radius: F32, ease: F32) {
  @at = goal else @at
  @radius = mix(@radius, if goal is none { 0 } else { open_radius }, ease)
}

fn Lens.clearness(self, at: Vec2) -> F32 {
  smoothstep(@radius, @radius * 0.7 - 0.1, (at - @at).length())
}

// One lens follows the pointer, and one the woodlouse that's being watched. `everywhere` is 1 when
// all of every cloth is see-through.
pub data Gaze { pointer: Lens = Lens {}, watching: Lens = Lens {}, everywhere: F32 = 0 }

pub fn Gaze.step(edit self, hover: Vec2?, watched: Vec2?, is_peeking: Bool, seconds: F32) {
  ease = min(seconds * 9, 1)
  @pointer.follow(hover, 16, ease)
  @watching.follow(watched, 8, ease)
  @everywhere = mix(@everywhere, if is_peeking { 1 } else { 0 }, ease)
}

// From 0 where a cloth hides what's under it to 1 where it's no more than a veil.
pub fn Gaze.clearness(self, at: Vec2) -> F32 {
  max(@everywhere, max(@pointer.clearness(at), @watching.clearness(at)))
}
