import random
import shading { vec2 }

fn flat_at(x: F32, y: F32) -> Pose { Pose { at: vec2(x, y), angle: 0 } }

fn run_for(edit fort: Fort, seconds: Size) {
  for _ in 0..seconds * 60 { fort.step(1.0 / 60.0) }
}

test "a cloth gives no shelter until it has floated down" {
  var fort = Fort()
  expect fort.drape(:tartan, flat_at(50, 50))
  expect fort.covers().all(cover => cover.layers == 0)

  // It's 30 units square, which is 12 patches.
  run_for(edit fort, 1)
  expect fort.covers().count(cover => cover.layers == 1) == 12 * 12
}

test "where two cloths overlap there are two layers, and the first is the lowest" {
  var fort = Fort()
  expect fort.drape(:tartan, flat_at(50, 50), lift: 0)
    and fort.drape(:dots, flat_at(70, 50), lift: 0)
  covers = [40, 60, 80].map(x => fort.covers()[pen.patch_at(vec2(F32(x), 50))])
  expect covers == [Cover { layers: 1 }, Cover { layers: 2 }, Cover { layers: 1, lowest: 1 }]
}

test "each patch has a layer for every cloth that lies over it, at whatever angle" (seed: Int) {
  set_time_limit(2m)
  var fort = Fort(), rng = random.new(seed)
  for pattern in Pattern.all {
    pose = Pose { at: pen.random_place(edit rng, 0), angle: rng.float32_pair().0 * 7 }
    expect fort.drape(pattern, pose, lift: if rng.chance(0.2) { 1 } else { 0 })
  }

  for patch, cover in fort.covers() {
    over = fort.cloths.filter(cloth => cloth.lift == 0 and cloth.is_over(pen.middle_of(patch)))
    expect cover == Cover { layers: over.size, lowest: over.first()?.id else 0 }
  }
}

test "two layers are darker than one" {
  expect sheerness(0) == 1 and 1 > sheerness(1) > sheerness(2) >= sheerness(8)
}

test "there are only eight cloths" {
  var fort = Fort()
  for _ in 0..8 { expect fort.drape(:dots, flat_at(50, 50)) }
  expect not fort.drape(:dots, flat_at(50, 50))
}

fn two_cloths() -> Fort {
  var fort = Fort()
  _ = fort.drape(:tartan, flat_at(50, 50), lift: 0)
  _ = fort.drape(:dots, flat_at(70, 50), lift: 0)
  fort
}

fn covered(fort: Fort, x: F32, y: F32) -> Bool {
  fort.covers()[pen.patch_at(vec2(x, y))].layers > 0
}

test "the top cloth slides with the hand, and gives shelter as it goes" {
  var fort = two_cloths()
  expect not fort.grab(vec2(120, 50), false) and fort.grab(vec2(60, 50), false)
  fort.move_hand(vec2(120, 50))
  run_for(edit fort, 1)
  expect covered(fort, 40, 50) and not covered(fort, 80, 50) and covered(fort, 120, 50)
}

test "a lifted cloth gives no shelter, and comes down on top" {
  var fort = two_cloths()
  expect fort.grab(vec2(40, 50), true)
  run_for(edit fort, 1)
  expect not covered(fort, 40, 50) and covered(fort, 80, 50)

  expect fort.let_go().is_empty()
  run_for(edit fort, 1)
  expect covered(fort, 40, 50)
    and fort.stitches_at(vec2(60, 50)).map(stitch => stitch.cloth) == [0, 1]
}

test "the fence stops a sliding cloth, but a lifted one can be carried off" {
  is_lifting = each(false, true)
  var fort = two_cloths()
  expect fort.grab(vec2(80, 50), is_lifting)
  fort.move_hand(vec2(400, 50))
  run_for(edit fort, 1)
  expect fort.let_go().size == (if is_lifting { 1 } else { 0 })
  expect covered(fort, 150, 50) != is_lifting
    and fort.cloths.all(cloth => pen.contains(cloth.pose.at))
}

test "a peek under a hem that lies on the fence doesn't put the cloth away" {
  var fort = Fort()
  expect fort.drape(:tartan, flat_at(0, 50), lift: 0) and fort.grab(vec2(-2, 50), true)
  run_for(edit fort, 1)
  expect fort.let_go().is_empty()
  run_for(edit fort, 1)
  expect covered(fort, 10, 50)
}

// The hand takes hold near a corner, since that's what rides up on the fence, and comes back to
// within a finger's wobble of there.
test "wherever a cloth is lifted by, it can be put back, or carried off" (seed: Int) {
  var fort = Fort(), rng = random.new(seed)
  pose = Pose { at: pen.random_place(edit rng, 0), angle: rng.float32_pair().0 * 7 }
  expect fort.drape(Pattern.all[rng.below(Pattern.all.size)], pose, lift: 0)
  for corner in [vec2(1, 1), vec2(1, -1), vec2(-1, 1), vec2(-1, -1)] {
    lying = fort.cloths[0]
    at = lying.pose.to_floor(corner * (lying.pattern.half_size() - F32(rng.between(1, 4))))
    var kept = copy fort
    expect kept.grab(at, true)
    kept.move_hand(at + (at - pen.center).normalize_or_zero() * 100)
    var carried_off = copy kept
    expect carried_off.let_go() == [0]

    (x, y) = rng.float32_pair()
    kept.move_hand(at + (vec2(x, y) - 0.5) * 4)
    expect kept.let_go().is_empty() and kept.cloths.size == 1
  }
}

test "a button needs two cloths, and a second tap snips it off" {
  var fort = two_cloths()
  expect not fort.toggle_button(vec2(40, 50))
  expect fort.toggle_button(vec2(60, 50)) and fort.quilt_of(0) == [0, 1]
  expect fort.toggle_button(vec2(61, 51)) and fort.quilt_of(0) == [0]
}

test "a third cloth hides a button, and can be sewn on over it" {
  var fort = two_cloths()
  expect fort.toggle_button(vec2(60, 50)) and fort.is_showing(fort.buttons[0])
  expect fort.drape(:tartan, flat_at(60, 55), lift: 0) and not fort.is_showing(fort.buttons[0])
  expect fort.toggle_button(vec2(60, 50)) and fort.quilt_of(0) == [0, 1, 2]
}

// Three cloths buttoned in a chain, and a fourth that's loose.
fn chain() -> Fort {
  var fort = two_cloths()
  _ = fort.drape(:tartan, flat_at(95, 50), lift: 0)
  _ = fort.drape(:tartan, flat_at(140, 20), lift: 0)
  _ = fort.toggle_button(vec2(84, 50))
  _ = fort.toggle_button(vec2(60, 50))
  fort
}

test "a chain of cloths follows its first, and the buttons hold" {
  var fort = chain()
  expect fort.grab(vec2(40, 50), false)
  fort.move_hand(vec2(10, 80))
  run_for(edit fort, 2)
  expect fort.cloths[2].pose.at.x < 80 and fort.cloths[3].pose == flat_at(140, 20)
  for button in fort.buttons {
    expect (fort.place_of(button.upper) - fort.place_of(button.lower)).length() < 0.5
  }
}

test "buttoned cloths are lifted together, and put away together" {
  var fort = chain()
  expect fort.grab(vec2(40, 50), true)
  run_for(edit fort, 1)
  expect not covered(fort, 105, 50) and covered(fort, 140, 20)

  fort.move_hand(vec2(-20, 50))
  expect fort.let_go() == [0, 1, 2] and fort.buttons.is_empty()
}

test "a quilt that has been flung at the fence comes to rest in one piece" {
  var fort = chain()
  expect fort.toggle_button(vec2(60, 40)) and fort.toggle_button(vec2(84, 60))
  expect fort.grab(vec2(105, 40), each(false, true))
  for to in [vec2(-900, 20), vec2(900, 900), vec2(2, 2)] {
    fort.move_hand(to)
    run_for(edit fort, 1)
  }

  _ = fort.let_go()
  run_for(edit fort, 3)
  before = fort.cloths.map(cloth => cloth.pose.at)
  run_for(edit fort, 3)
  for k, cloth in fort.cloths {
    expect pen.contains(cloth.pose.at) and (cloth.pose.at - before[k]).length() < 0.1
  }

  for button in fort.buttons {
    expect (fort.place_of(button.upper) - fort.place_of(button.lower)).length() < 0.5
  }
}

fn expect_to_come_to_rest(edit fort: Fort) {
  run_for(edit fort, 3)
  before = fort.cloths.map(cloth => cloth.pose)
  run_for(edit fort, 1)
  for k, cloth in fort.cloths {
    expect pen.contains(cloth.pose.at) and (cloth.pose.at - before[k].at).length() < 0.01
    expect (cloth.pose.angle - before[k].angle).abs() < 0.001
  }
}

test "a ring of three cloths that has been yanked into a tangle lies still when it's let go" {
  var fort = Fort()
  expect fort.drape(:gingham, flat_at(96, 33), lift: 0)
    and fort.drape(:gingham, flat_at(79, 55), lift: 0)
    and fort.drape(:dots, flat_at(100, 56), lift: 0)
  for at in [vec2(102, 43), vec2(77, 35), vec2(87, 38)] { expect fort.toggle_button(at) }

  path = [vec2(97, 30), vec2(111, 17), vec2(2, 80)]
  expect fort.grab(path[0], false)
  for leg in 1..path.size {
    for k in 1..=60 {
      fort.move_hand(path[leg - 1].mix(path[leg], min(F32(k) / 15, 1)))
      fort.step(1.0 / 60.0)
    }
  }

  _ = fort.let_go()
  expect_to_come_to_rest(edit fort)
}

// Only one yank in hundreds makes a tangle, so the cloths are twisted here by hand.
test "however a quilt is sewn and twisted, it comes to rest and stays there" (seed: Int) {
  set_time_limit(2m)
  var fort = Fort(), rng = random.new(seed)
  for pattern in Pattern.all[..rng.between(2, 6)] {
    expect fort.drape(pattern, Pose { at: pen.random_place(edit rng, 40), angle: 0 }, lift: 0)
  }

  for _ in 0..12 { _ = fort.toggle_button(pen.random_place(edit rng, 30)) }
  expect fort.grab(fort.cloths[0].pose.at, rng.chance(0.5))
  for edit cloth in fort.cloths { cloth.pose.angle = rng.float32_pair().0 * 7 }
  run_for(edit fort, 1)
  expect fort.let_go().is_empty()
  expect_to_come_to_rest(edit fort)

  // Nor does it stir when another cloth is moved.
  before = fort.cloths.map(cloth => cloth.pose.at)
  expect fort.drape(:tartan, flat_at(20, 20)) and fort.grab(vec2(20, 20), false)
  fort.move_hand(pen.center)
  run_for(edit fort, 1)
  for k, at in before { expect (fort.cloths[k].pose.at - at).length() < 0.01 }
}
