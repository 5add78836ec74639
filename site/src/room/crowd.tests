import math { pi }
import shading { vec2 }
import ../rules/mind { Activity }

fn louse_at(x: F32, y: F32, activity: Activity, heading: F32 = 0) -> Louse {
  Louse { id: 0, at: vec2(x, y), heading, length: 5, activity }
}

fn run_for(edit lice: List<Louse>, seconds: Size) {
  for _ in 0..seconds * 60 { step(edit lice, 1.0 / 60.0) }
}

test "woodlice in a row touch those beside them, and no others" {
  var lice = [50, 53, 56, 61].map(y => louse_at(80, F32(y), :resting))
  run_for(edit lice, 1)
  expect lice.map(louse => louse.touching) == [1, 2, 1, 0]
}

test "a crowd that walks over a sleeper doesn't move it" {
  var lice: List<Louse> = [louse_at(80, 50, :resting)]
  for k in 0..6 {
    lice.push(louse_at(72 - F32(k) * 5, 49.5, :foraging))
    lice.push(louse_at(80.5, 58 + F32(k) * 5, :wandering, heading: -pi / 2))
  }

  run_for(edit lice, 6)
  expect (lice[0].at, lice[0].heading) == (vec2(80, 50), 0)
}

test "a hungry woodlouse climbs over a wall of sleepers" {
  var lice = List.filled_by(9, k => louse_at(80, 39 + F32(k) * 2.8, :resting))
  lice.push(louse_at(70, 50, :foraging))
  run_for(edit lice, 4)
  expect lice[9].at.x > 90
}

test "a walker turns back at the fence, whichever way it sets off" (turn: u8) {
  var lice: List<Louse> = [louse_at(10, 10, :foraging, heading: F32(turn) / 128 * pi)]
  var farthest: F32 = 0
  for _ in 0..20 {
    run_for(edit lice, 1)
    expect pen.contains(lice[0].at)
    farthest = max(farthest, (lice[0].at - vec2(10, 10)).length())
  }

  expect farthest > 60
}

test "a walker doesn't dither in a corner" {
  var lice: List<Louse> = [louse_at(10, 10, :foraging, heading: pi)]
  run_for(edit lice, 6)
  expect (lice[0].at - vec2(10, 10)).length() > 20
}
