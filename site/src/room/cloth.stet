// One scrap of cloth. To the rules it's a rectangle that slides and turns as it's pulled. Its
// ripples and folds are only drawn.
import shading { Vec2, direction, mix, saturate, vec2 }
import ../rules/water { ClothId }
import ./pen

pub table Pattern | label: Str       | width: F32 | height: F32 {
  gingham         | "Gingham"        | 42         | 42
  dots            | "Polka dots"     | 36         | 36
  daisies         | "Daisies"        | 48         | 34
  stripes         | "Striped ribbon" | 58         | 18
  stars           | "Stars"          | 40         | 44
  tartan          | "Tartan"         | 30         | 30
}

pub fn Pattern.half_size(self) -> Vec2 { vec2(@width, @height) / 2 }

// Cloths go by the letters A to H, since two may look just alike.
pub fn letter(id: ClothId) -> Text { "{Char(u8('A' + id))}" }

// One cloth, from when it's draped until it's put away. Its id, and so its letter, may then go to
// another, but its serial number never does. So whatever remembers a cloth should keep its Piece.
pub data Piece { id: ClothId, serial: Size }

// Where a cloth lies. A point `on_cloth` is measured from its middle, along its weave.
pub data Pose { at: Vec2, angle: F32 }

pub fn Pose.to_floor(self, on_cloth: Vec2) -> Vec2 { @at + on_cloth.rotate(direction(@angle)) }

pub fn Pose.to_cloth(self, on_floor: Vec2) -> Vec2 { (on_floor - @at).rotate(direction(-@angle)) }

// `lift` runs from 0 on the floor to 1 when it hangs in the air, and `pinch` is where it was last
// held. `wake` follows the pose a moment behind, and `rumple` grows as it's moved, so that its
// creases shift. `unrest` is the seconds that it has left to settle, since it was last held.
pub data Cloth {
  id: ClothId,
  serial: Size,
  pattern: Pattern,
  pose: Pose,
  wake: Pose,
  pinch: Vec2,
  lift: F32 = 0,
  rumple: F32 = 0,
  unrest: F32 = 0,
}

pub fn Cloth.new(piece: Piece, pattern: Pattern, pose: Pose) -> Cloth {
  Piece { id, serial } = piece
  Cloth { id, serial, pattern, pose, wake: pose, pinch: pose.at, rumple: F32(id) * 17 }
}

pub fn Cloth.piece(self) -> Piece { Piece { id: @id, serial: @serial } }

pub fn Cloth.is_down(self) -> Bool { @lift < 0.5 }

pub fn Cloth.is_over(self, at: Vec2) -> Bool {
  beyond = @pose.to_cloth(at).abs() - @pattern.half_size()
  max(beyond.x, beyond.y) <= 0
}

pub fn Cloth.lies_over(self, at: Vec2) -> Bool { @is_down() and @is_over(at) }

// The lowest cloth that lies over a place, which is the one that a woodlouse there counts as under.
pub fn roof_over(at: Vec2, cloths: [Cloth]) -> Piece? {
  // A place is only ever credited to a piece that lies over it, and always if there's one.
  claim if result is some(piece) {
    any cloth in cloths { cloth.piece() == piece and cloth.lies_over(at) }
  } else {
    every cloth in cloths { not cloth.lies_over(at) }
  }

  cloths.first_where(cloth => cloth.lies_over(at))?.piece()
}

// Half the size of the upright rectangle that holds it.
pub fn Cloth.extent(self) -> Vec2 {
  (half, turn) = (@pattern.half_size(), direction(@pose.angle).abs())
  vec2(half.dot(turn), half.x * turn.y + half.y * turn.x)
}

// Whether any corner is more than `distance` from where it was in an earlier pose.
pub fn Cloth.has_moved(self, earlier: Pose, distance: F32) -> Bool {
  half = @pattern.half_size()
  [half, -half, vec2(half.x, -half.y), vec2(-half.x, half.y)].any(corner => {
    (@pose.to_floor(corner) - earlier.to_floor(corner)).length() > distance
  })
}

// Moves one point of it by `shift`. Pulled by a corner, it swings round to trail behind.
pub fn Cloth.pull(edit self, on_cloth: Vec2, shift: Vec2) {
  arm = @pose.to_floor(on_cloth) - @pose.at
  goal = @pose.at + arm + shift
  drag = @pattern.half_size().length_squared()
  @pose.angle += arm.cross(shift) / (drag + arm.length_squared())
  @pose.at += goal - @pose.to_floor(on_cloth)
}

// Its corners may ride up on the fence, but no farther. It goes this share of the way back in.
pub fn Cloth.keep_inside(edit self, share: F32) {
  margin = @extent() - 4
  @pose.at += (@pose.at.max(margin).min(pen.size - margin) - @pose.at) * share
}

// It's snatched up quickly, and floats down slowly.
pub fn Cloth.step(edit self, is_lifted: Bool, seconds: F32) {
  @lift = saturate(@lift + seconds * (if is_lifted { 4 } else { -1.5 }))
  @rumple += ((@pose.at - @wake.at).length() * 0.12 + @lift * 0.5) * seconds
  @wake = Pose {
    at: @wake.at.mix(@pose.at, seconds * 11),
    angle: mix(@wake.angle, @pose.angle, seconds * 7),
  }
}
