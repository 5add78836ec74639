// Woodlice bump, sidle along and climb over one another, and count who's touching them.
import shading { Vec2 }
import ./louse { Louse }
import ./pen

// Bodies touch across a gap this small, since legs stick out beyond the shell.
const touching_gap: F32 = 0.8

// One that overlaps another by more than this is on top of it.
const climbing_overlap: F32 = 0.7

// Even the longest two, end to end, only touch if their middles are within 6.1 of each other.
const out_of_reach_squared: F32 = 42

// `gap` is negative if the bodies overlap, and `away` points from the second to the first.
data Contact { gap: F32, away: Vec2 }

fn contact(one: Louse, other: Louse) -> Contact {
  on_other = other.nearest_on_spine(one.nearest_on_spine(other.nearest_on_spine(one.at)))
  apart = one.nearest_on_spine(on_other) - on_other
  Contact { gap: apart.length() - one.radius() - other.radius(), away: apart.normalize_or_zero() }
}

pub fn step(edit lice: List<Louse>, seconds: F32) {
  // No crush of neighbors wakes a woodlouse, or changes anything else that it goes by but their
  // number.
  claim lice.size == (old lice).size
  claim every i in 0..lice.size { is_same_within(lice[i], (old lice)[i]) }

  // One that isn't walking ends up just where it would have with the pen to itself.
  claim every i, was in old lice {
    was.activity.is_walking() or is_in_same_pose(lice[i], fenced_in(walked_alone(was, seconds)))
  }

  for done, edit louse in lice {
    invariant every i in 0..done {
      is_in_same_pose(lice[i], walked_alone((old lice)[i], seconds))
    }

    louse.walk(seconds)
    (louse.touching, louse.is_climbing) = (0, false)
  }

  spec alone = lice
  for later in 0..lice.size {
    invariant are_unshoved(lice, alone)

    for earlier in 0..later {
      invariant are_unshoved(lice, alone)

      if (lice[later].at - lice[earlier].at).length_squared() > out_of_reach_squared { continue }
      met = contact(lice[later], lice[earlier])
      if met.gap > touching_gap { continue }
      meet(edit lice[later], met, seconds)
      meet(edit lice[earlier], Contact { gap: met.gap, away: met.away * -1 }, seconds)
    }
  }

  spec jostled = lice
  for done, edit louse in lice {
    invariant every i in 0..done { identical(lice[i], fenced_in(jostled[i])) }

    louse.at = pen.keep_inside(louse.at, louse.length / 2)
  }
}

// Only a walker gives way, so no crush of neighbors can ever shove a sleeper out of bed.
fn meet(edit louse: Louse, met: Contact, seconds: F32) {
  louse.touching += 1
  if met.gap < -climbing_overlap { louse.is_climbing = true }
  if met.gap > 0 or not louse.activity.is_walking() { return }

  // A wanderer goes around, but one with somewhere to be pushes on and climbs over.
  firmness: F32 = if louse.activity == :wandering { 30 } else { 2.5 }
  louse.at += met.away * (-met.gap * firmness * seconds)

  // It turns to slide along the other's flank, which is why sleepers end up side by side.
  head_on = max(-louse.forward().dot(met.away), 0)
  side = louse.forward().cross(met.away).sign()
  louse.heading += side * head_on * seconds * (if louse.activity == :wandering { 6 } else { 1.5 })
}

// ## For the claims

// What neither walking nor jostling may change.
pub spec fn is_same_within(now: Louse, was: Louse) -> Bool {
  now.id == was.id
    and now.activity == was.activity
    and now.hunger == was.hunger
    and now.darkness == was.darkness
    and identical(now.wanted_swerve, was.wanted_swerve)
    and identical(now.length, was.length)
}

spec fn is_in_same_pose(one: Louse, other: Louse) -> Bool {
  identical(one, Louse { ..other, touching: one.touching, is_climbing: one.is_climbing })
}

fn walked_alone(take louse: Louse, seconds: F32) -> Louse {
  (louse.touching, louse.is_climbing) = (0, false)
  louse.walk(seconds)
  louse
}

fn fenced_in(louse: Louse) -> Louse {
  Louse { ..louse, at: pen.keep_inside(louse.at, louse.length / 2) }
}

spec fn are_unshoved(lice: [Louse], alone: [Louse]) -> Bool {
  lice.size == alone.size
    and every i, was in alone { was.activity.is_walking() or is_in_same_pose(lice[i], was) }
}
