// The child's eyedropper, which is the only way that more water gets into the room.
import shading { Vec2 }
import ../rules/water { Water, microliter }
import ./puddles

pub const drop_size = 250 * microliter

// `age` runs from 0 to 1 while its ripples spread.
pub data Splash { at: Vec2, age: F32 = 0 }

// It only holds so much, since the room has no drain.
pub type Dropper { pub readonly drops_left: Size = 24, pub readonly splashes: List<Splash> = [] }

pub fn Dropper.new() -> Dropper { Dropper {} }

// Returns false if it's empty.
pub fn Dropper.drip(edit self, at: Vec2, edit supply: Water) -> Bool {
  if @drops_left == 0 { return false }
  @drops_left -= 1
  @splashes.push(Splash { at })
  puddles.splash(edit supply, at, drop_size)
  true
}

pub fn Dropper.step(edit self, seconds: F32) {
  for edit splash in @splashes { splash.age += seconds * 1.4 }
  @splashes.retain(splash => splash.age < 1)
}
