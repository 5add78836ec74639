import shading { vec2 }
import ../rules/patches
import ../rules/senses { Spot }
import ./cloth { Pose }
import ./fort { Fort }

fn one_crumb() -> Crumbs {
  var crumbs = Crumbs(), rng = random.new(1)
  _ = crumbs.drop(vec2(61.25, 51.25), edit rng)
  crumbs
}

test "a crumb's smell fades to nothing within three body lengths" {
  var spots: Spots = List.filled(patches.count, Spot { scent: 7 })
  one_crumb().spread_scent(edit spots)
  scents = [61, 63, 66, 71, 76, 140].map(x => spots[pen.patch_at(vec2(F32(x), 51))].scent)
  expect scents == [100, 100, 80, 30, 0, 0]
}

test "a crumb is eaten away, but only by a woodlouse that's beside it" {
  var crumbs = one_crumb()
  var louse = Louse {
    id: 0,
    at: vec2(70, 51),
    heading: 0,
    length: 5,
    activity: :eating,
    hunger: 100,
  }

  crumbs.feed(edit louse)
  expect (louse.hunger, crumbs.all[0].bites) == (100, whole_crumb)

  louse.at = vec2(63, 51)
  crumbs.feed(edit louse)
  expect (louse.hunger, crumbs.all[0].bites) == (100 - bite, whole_crumb - 1)

  for _ in 1..whole_crumb { crumbs.feed(edit louse) }
  expect louse.hunger == 0 and crumbs.all.is_empty()
}

test "the floor takes forty crumbs, and no more" {
  var crumbs = Crumbs(), rng = random.new(1)
  for _ in 0..40 { expect crumbs.drop(pen.center, edit rng) }
  expect not crumbs.drop(pen.center, edit rng) and crumbs.all.size == 40
}

test "fresh crumbs fall on bare floor, until there are enough" (seed: u8) {
  var crumbs = Crumbs(), shelter = Fort(), rng = random.new(seed)
  _ = shelter.drape(:stars, Pose { at: pen.center, angle: 0.5 }, lift: 0)
  covers = shelter.covers()
  for _ in 0..100 { crumbs.replenish(covers, edit rng) }
  expect crumbs.all.size == usual_count
  expect crumbs.all.all(crumb => not shelter.cloths[0].is_over(crumb.at))
}
