import shading { vec2 }
import ./cloth { Pose }

const lower = Piece { id: 2, serial: 2 }
const upper = Piece { id: 0, serial: 3 }

const cloths = [
  Cloth.new(lower, :gingham, Pose { at: vec2(40, 50), angle: 0 }),
  Cloth.new(upper, :gingham, Pose { at: vec2(70, 50), angle: 0 }),
]

fn sleepers(count: Size, x: F32) -> List<Louse> {
  List.filled(count, Louse { id: 0, at: vec2(x, 50), heading: 0, length: 5, activity: :resting })
}

test "each woodlouse is counted once, under the lowest cloth that's down" {
  lice = sleepers(1, 30) + sleepers(2, 55) + sleepers(4, 85) + sleepers(8, 140)
  counted = Census.of(lice, cloths)
  expect (counted.lodgers(lower), counted.lodgers(upper), counted.outside) == (3, 4, 8)

  lifted = Census.of(lice, [Cloth { ..cloths[0], lift: 1 }, cloths[1]])
  expect (lifted.lodgers(lower), lifted.lodgers(upper), lifted.outside) == (0, 6, 9)
  expect Census.of(lice, []).outside == 15
}

test "a crowd hasn't settled while it has a rival" {
  expect Census.of(sleepers(40, 30) + sleepers(9, 85), cloths).crowd is none
  expect Census.of(sleepers(40, 30) + sleepers(8, 85), cloths).crowd?.cloth == lower
}

test "a crowd has settled once half of the woodlice rest in it, and walkers don't count" {
  walkers = sleepers(37, 30).map(louse => Louse { ..louse, activity: :wandering })
  expect Census.of(sleepers(35, 30) + walkers, cloths).crowd is none
  expect Census.of(sleepers(36, 30) + walkers[1..], cloths).crowd?.cloth == lower
}
