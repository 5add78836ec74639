import shading { vec2 }

fn flat_at(x: F32, y: F32) -> Pose { Pose { at: vec2(x, y), angle: 0 } }

fn run_for(edit fort: Fort, seconds: Size) {
  for _ in 0..seconds * 60 { fort.step(1.0 / 60.0) }
}

test "a cloth gives no shelter until it has floated down" {
  var fort = Fort()
  expect fort.drape(:tartan, flat_at(50, 50))
  expect fort.covers().all(cover => cover.layers == 0)

  // It's 30 units square, which is 12 patches.
  run_for(edit fort, 1)
  expect fort.covers().count(cover => cover.layers == 1) == 12 * 12
}

test "where two cloths overlap there are two layers, and the first is the lowest" {
  var fort = Fort()
  expect fort.drape(:tartan, flat_at(50, 50), lift: 0)
    and fort.drape(:dots, flat_at(70, 50), lift: 0)
  covers = [40, 60, 80].map(x => fort.covers()[pen.patch_at(vec2(F32(x), 50))])
  expect covers == [Cover { layers: 1 }, Cover { layers: 2 }, Cover { layers: 1, lowest: 1 }]
}

test "there are only eight cloths" {
  var fort = Fort()
  for _ in 0..8 { expect fort.drape(:dots, flat_at(50, 50)) }
  expect not fort.drape(:dots, flat_at(50, 50))
}
