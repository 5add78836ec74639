import random { Rng }
import shading { direction }
import ./census { Census, lower, overlapping, sleepers_at, upper }
import ./cloth { Pattern, Pose }

test "a crowd hasn't settled while it has a rival" {
  expect Census.of(sleepers_at(40, 30) + sleepers_at(9, 85), overlapping).crowd is none
  expect Census.of(sleepers_at(40, 30) + sleepers_at(8, 85), overlapping).crowd?.cloth == lower
}

test "a crowd has settled once half of the woodlice rest in it, and walkers don't count" {
  walkers = sleepers_at(37, 30).map(louse => Louse { ..louse, activity: :wandering })
  expect Census.of(sleepers_at(35, 30) + walkers, overlapping).crowd is none
  expect Census.of(sleepers_at(36, 30) + walkers[1..], overlapping).crowd?.cloth == lower
}

// ## Any heap, under any cloths

fn sleeper(at: Vec2) -> Louse {
  Louse { id: 0, at, heading: 0, length: 5, activity: :resting }
}

fn draw_heap(edit rng: Rng, count: Size, around: Vec2, radius: F32) -> List<Louse> {
  List.filled_by(count, _ => {
    (turn, out) = rng.float32_pair()
    sleeper(around + direction(turn * 6.283) * (out.sqrt() * radius))
  })
}

fn average(lice: [Louse]) -> Vec2 {
  vec2(lice.sum(louse => louse.at.x), lice.sum(louse => louse.at.y)) / F32(lice.size)
}

// Scraps fall by one bare sleeper after another, until none is bare.
fn draw_cover(edit rng: Rng, heap: [Louse]) -> List<Cloth> {
  var cover = List<Cloth>()
  for louse in heap {
    if cover.any(cloth => cloth.is_over(louse.at)) { continue }
    (pattern, angle) = (Pattern.all[rng.below(Pattern.all.size)], rng.float32_pair().0 * 3)
    corner = (pattern.half_size() * 0.9).rotate(direction(angle))
    piece = Piece { id: 1, serial: cover.size + 1 }
    cover.push(Cloth.new(piece, pattern, Pose { at: louse.at + corner, angle }))
  }

  cover
}

// The far cloth has stragglers and walkers, and so may have the highest count of all.
test "a heap is a crowd, and lies where its sleepers do, whatever cloths are over it" (seed: Int) {
  var rng = random.new(seed)
  (count, radius) = (rng.between(36, 50), F32(rng.between(8, 20)))
  heap = draw_heap(edit rng, count, vec2(40, 50), radius)
  cover = draw_cover(edit rng, heap)
  far = Cloth.new(Piece { id: 0, serial: 0 }, :gingham, Pose { at: vec2(150, 50), angle: 0 })
  stragglers = draw_heap(edit rng, rng.between(0, 8), far.pose.at, 20)
  walkers = draw_heap(edit rng, rng.between(0, 14), far.pose.at, 20)
    .map(louse => Louse { ..louse, activity: :wandering })

  counted = Census.of(stragglers + walkers + heap, [far] + cover)
  crowd = counted.crowd else panic("the heap is no crowd")

  // One at the rim of a wide heap may be too far from its median to count. That never puts the
  // middle out by half a body length.
  expect (crowd.middle - average(heap)).length() < (if radius <= 15 { 0.01 } else { 2.5 })
  expect cover.any(cloth => cloth.piece() == crowd.cloth)
  expect cover.all(cloth => counted.lodgers(cloth.piece()) <= counted.lodgers(crowd.cloth))
}

// The ribbon is so long that some who sleep under it are no part of the heap.
test "a crowd under one cloth lies amid all who sleep under that, and no others" (seed: Int) {
  var rng = random.new(seed)
  ribbon = Cloth.new(lower, :stripes, Pose { at: vec2(40, 50), angle: 0 })
  far = Cloth.new(upper, :gingham, Pose { at: vec2(120, 50), angle: 0 })
  lice = draw_heap(edit rng, rng.between(36, 60), vec2(22, 50), 14)
    + draw_heap(edit rng, rng.between(0, 4), vec2(62, 50), 6)
    + draw_heap(edit rng, rng.between(0, 4), far.pose.at, 20)

  crowd = Census.of(lice, [ribbon, far]).crowd else panic("the heap is no crowd")
  expect crowd.cloth == lower
  expect (crowd.middle - average(lice.filter(louse => ribbon.is_over(louse.at)))).length() < 0.01
}

test "two heaps are no crowd, even under cloths that overlap" (seed: Int) {
  var rng = random.new(seed)
  lice = draw_heap(edit rng, rng.between(36, 50), vec2(25, 50), 6)
    + draw_heap(edit rng, rng.between(9, 22), vec2(85, 50), 6)
  expect Census.of(lice, overlapping).crowd is none
}
