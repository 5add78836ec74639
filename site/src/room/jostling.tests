import math { pi }
import random
import shading { direction, vec2 }
import ../rules/mind { Activity }

fn louse_at(x: F32, y: F32, activity: Activity, heading: F32 = 0) -> Louse {
  Louse { id: 0, at: vec2(x, y), heading, length: 5, activity }
}

fn run_for(edit lice: List<Louse>, seconds: Size) {
  for _ in 0..seconds * 60 { step(edit lice, 1.0 / 60.0) }
}

test "woodlice in a row touch those beside them, and no others" {
  var lice = [50, 53, 56, 61].map(y => louse_at(80, F32(y), :resting))
  run_for(edit lice, 1)
  expect lice.map(louse => louse.touching) == [1, 2, 1, 0]
}

// ## The count, against a slow measuring of every pair

// Points all along its spine, which shrinks to nothing as it curls up.
fn spine_of(body: Louse) -> List<Vec2> {
  half = direction(body.heading) * (body.length * 0.21 * (1 - body.curl))
  List.filled_by(13, k => body.at + half * (F32(k - 6) / 6))
}

fn measured_gap(one: Louse, other: Louse) -> F32 {
  var nearest: F32 = 1000
  spine = spine_of(other)
  for point in spine_of(one) {
    for across in spine { nearest = min(nearest, (point - across).length()) }
  }

  nearest - (one.length + other.length) * 0.28
}

// The limit is 0.8. But `contact` only homes in on the nearest points, and makes the gap up to 0.07
// too wide between bodies that are nearly parallel. This measuring is good to 0.01.
fn expect_true_counts(take lice: List<Louse>) {
  step(edit lice, 0)
  for one in lice {
    gaps = lice.filter(other => other.id != one.id).map(other => measured_gap(one, other))
    expect gaps.count(gap => gap < 0.73) <= one.touching <= gaps.count(gap => gap < 0.81)
  }
}

test "two woodlice touch just when their bodies do, end to end, side by side or at any angle" {
  // The lengths are real ones, so that woodlice can't outgrow the skipping of far pairs unnoticed.
  var rng = random.new(1)
  litter =
    List.filled_by(720, k => Louse.new(k % 72, pen.center, edit rng)).sorted_by(born => born.length)
  model = litter[each(0, litter.size - 1)]
  for bearing in 0..4 {
    for heading in [F32(0), 0.1, pi / 4, pi / 2, pi * 0.75] {
      for tenths in 0..100 {
        at = pen.center + direction(F32(bearing) * pi / 4) * (F32(tenths) / 10)
        expect_true_counts([
          Louse { ..model, id: 0, heading: 0 },
          Louse { ..model, id: 1, at, heading },
        ])
      }
    }
  }
}

test "everyone in a heap or a loose crowd counts all who touch it, whatever they're doing" (
  seed: Int,
) {
  set_time_limit(2m)
  var rng = random.new(seed)
  width = F32(rng.between(6, 30))
  doings = [
    Activity.resting,
    :wandering,
    :leaving(3),
    :foraging,
    :eating,
    :seeking_water,
    :drinking,
    :startled(3),
    :parched,
  ]
  expect_true_counts(List.filled_by(24, id => {
    (x, y) = rng.float32_pair()
    born = Louse.new(id, pen.center + vec2(x, y) * width, edit rng)
    Louse {
      ..born,
      activity: doings[rng.below(doings.size)],
      curl: F32(rng.below(3)) / 2,
      touching: 9,
    }
  }))
}

// ## Walking

test "a crowd that walks over a sleeper doesn't move it" {
  var lice: List<Louse> = [louse_at(80, 50, :resting)]
  for k in 0..6 {
    lice.push(louse_at(72 - F32(k) * 5, 49.5, :foraging))
    lice.push(louse_at(80.5, 58 + F32(k) * 5, :wandering, heading: -pi / 2))
  }

  run_for(edit lice, 6)
  expect (lice[0].at, lice[0].heading) == (vec2(80, 50), 0)
}

test "a hungry woodlouse climbs over a wall of sleepers" {
  var lice = List.filled_by(9, k => louse_at(80, 39 + F32(k) * 2.8, :resting))
  lice.push(louse_at(70, 50, :foraging))
  run_for(edit lice, 4)
  expect lice[9].at.x > 90
}

test "a walker turns back at the fence, whichever way it sets off" (turn: u8) {
  var lice: List<Louse> = [louse_at(10, 10, :foraging, heading: F32(turn) / 128 * pi)]
  var farthest: F32 = 0
  for _ in 0..20 {
    run_for(edit lice, 1)
    expect pen.contains(lice[0].at)
    farthest = max(farthest, (lice[0].at - vec2(10, 10)).length())
  }

  expect farthest > 60
}

test "a walker doesn't dither in a corner" {
  var lice: List<Louse> = [louse_at(10, 10, :foraging, heading: pi)]
  run_for(edit lice, 6)
  expect (lice[0].at - vec2(10, 10)).length() > 20
}
