import shading { vec2 }
import ../rules/comfort
import ./cloth { Pose }
import ./fort { Fort }
import ./pen

const under_cloth = pen.patch_at(vec2(40, 50))
const far_corner_of_cloth = pen.patch_at(vec2(55, 65))
const in_the_open = pen.patch_at(vec2(120, 50))

fn one_cloth() -> Fort {
  var shelter = Fort()
  _ = shelter.drape(:gingham, Pose { at: vec2(40, 50), angle: 0 }, lift: 0)
  shelter
}

// The air after this many woodlice have breathed for a minute, in a square huddle around `middle`.
fn after_breathing(across: Size, middle: Patch) -> Water {
  var supply = Water()
  fill(edit supply)
  shelter = one_cloth()
  covers = shelter.covers()
  for _ in 0..600 {
    for k in 0..across * across {
      offset = vec2(F32(k % across), F32(k / across)) - F32(across) / 2
      supply.pour(water.air(pen.patch_at(pen.middle_of(middle) + offset * 4)), comfort.breath)
    }

    tick(edit supply, covers, shelter.cloths)
  }

  supply
}

test "breath dampens a whole shelter, and a larger crowd dampens it more" {
  (few, many) = (after_breathing(3, under_cloth), after_breathing(8, under_cloth))
  expect usual_humidity < damp(few, under_cloth) < 55 and damp(many, under_cloth) > 75
  expect damp(many, far_corner_of_cloth) > 60
  expect wetness(many, one_cloth().cloths[0]) > 40
}

test "the same crowd's breath is lost in the open" {
  expect damp(after_breathing(8, in_the_open), in_the_open) < 55
}

test "a shelter's damp doesn't carry to the floor a few body lengths away" {
  supply = after_breathing(8, under_cloth)
  expect damp(supply, pen.patch_at(vec2(72, 50))) == damp(supply, pen.patch_at(vec2(150, 50)))
}

test "lifting a cloth lets the damp out at once, and dries the cloth in half a minute" {
  var supply = after_breathing(8, under_cloth)
  lifted = Cloth { ..one_cloth().cloths[0], lift: 1 }
  for _ in 0..20 { tick(edit supply, Fort().covers(), [lifted]) }
  expect damp(supply, under_cloth) < 50 and wetness(supply, lifted) > 25
  for _ in 0..220 { tick(edit supply, Fort().covers(), [lifted]) }
  expect wetness(supply, lifted) < 6
}
