// Distances to simple outlines, which are negative inside them.
import shading { Vec2, floor, fract, random, saturate, vec2 }

pub fn to_line(at: Vec2, from: Vec2, to: Vec2) -> F32 {
  along = saturate((at - from).dot(to - from) / max((to - from).length_squared(), 0.000001))
  (at - from.mix(to, along)).length()
}

// A rectangle about the origin, with round corners.
pub fn to_box(at: Vec2, half_size: Vec2, rounding: F32) -> F32 {
  corner = at.abs() - half_size + rounding
  corner.max(Vec2.zero()).length() + min(max(corner.x, corner.y), 0) - rounding
}

// A round speck in each unit square, of any size up to `largest`, which should be under 0.3.
pub fn to_specks(at: Vec2, largest: F32) -> F32 {
  seed = random((floor(at.x) + floor(at.y) * 997).to_int_clamped(-9_999_999, 9_999_999))
  middle = vec2(fract(seed * 17), fract(seed * 71)) * 0.4 + 0.3
  (at.map(fract) - middle).length() - largest * (seed * 1.6 - 0.6)
}

// Turns a vector back by the angle that `rotate` would turn it on.
pub fn unrotate(vector: Vec2, turn: Vec2) -> Vec2 {
  Vec2 { x: vector.dot(turn), y: turn.cross(vector) }
}
