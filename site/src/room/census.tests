import shading { vec2 }
import ./cloth { Pose }

pub const lower = Piece { id: 2, serial: 2 }
pub const upper = Piece { id: 0, serial: 3 }

pub const overlapping = [
  Cloth.new(lower, :gingham, Pose { at: vec2(40, 50), angle: 0 }),
  Cloth.new(upper, :gingham, Pose { at: vec2(70, 50), angle: 0 }),
]

pub fn sleepers_at(count: Size, x: F32) -> List<Louse> {
  List.filled(count, Louse { id: 0, at: vec2(x, 50), heading: 0, length: 5, activity: :resting })
}

test "each woodlouse is counted once, under the lowest cloth that's down" {
  lice = sleepers_at(1, 30) + sleepers_at(2, 55) + sleepers_at(4, 85) + sleepers_at(8, 140)
  counted = Census.of(lice, overlapping)
  expect (counted.lodgers(lower), counted.lodgers(upper), counted.outside) == (3, 4, 8)

  lifted = Census.of(lice, [Cloth { ..overlapping[0], lift: 1 }, overlapping[1]])
  expect (lifted.lodgers(lower), lifted.lodgers(upper), lifted.outside) == (0, 6, 9)
  expect Census.of(lice, []).outside == 15
}
