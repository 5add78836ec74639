// The pen of toy blocks that the woodlice live in. Places are measured from its top left corner,
// with y running down, and a grown woodlouse is about five units long.
import random { Rng }
import shading { Vec2, vec2 }
import ../rules/patches { Column, Patch, Row }

pub const patch_width: F32 = 2.5
pub const size = vec2(F32(patches.columns), F32(patches.rows)) * patch_width
pub const center = size / 2

pub fn column_at(at: Vec2) -> Column {
  (at.x / patch_width).floor().to_int_clamped(0, patches.columns - 1)
}

pub fn row_at(at: Vec2) -> Row {
  (at.y / patch_width).floor().to_int_clamped(0, patches.rows - 1)
}

// For a place outside the pen, this is the nearest patch inside it.
pub fn patch_at(at: Vec2) -> Patch { patches.at(column_at(at), row_at(at)) }

pub fn middle_of(patch: Patch) -> Vec2 {
  (vec2(F32(patches.column_of(patch)), F32(patches.row_of(patch))) + 0.5) * patch_width
}

// The nearest place that's at least `margin` inside the fence.
pub fn keep_inside(at: Vec2, margin: F32) -> Vec2 {
  at.max(vec2(margin, margin)).min(size - margin)
}

pub fn contains(at: Vec2) -> Bool { keep_inside(at, 0) == at }

pub fn random_place(edit rng: Rng, margin: F32) -> Vec2 {
  (x, y) = rng.float32_pair()
  vec2(x, y) * (size - margin * 2) + margin
}

// Calls `visit` for each patch that the rectangle reaches.
pub fn each_patch(top_left: Vec2, bottom_right: Vec2, visit: fn(Patch)) {
  for row in row_at(top_left)..=row_at(bottom_right) {
    for column in column_at(top_left)..=column_at(bottom_right) { visit(patches.at(column, row)) }
  }
}
