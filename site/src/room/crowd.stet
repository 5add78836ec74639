// Woodlice bump, sidle along and climb over one another, and count who's touching them.
import shading { Vec2 }
import ./louse { Louse }
import ./pen

// Bodies touch across a gap this small, since legs stick out beyond the shell.
const touching_gap: F32 = 0.8

// One that overlaps another by more than this is on top of it.
const climbing_overlap: F32 = 0.7

// `gap` is negative if the bodies overlap, and `away` points from the second to the first.
data Contact { gap: F32, away: Vec2 }

fn contact(one: Louse, other: Louse) -> Contact {
  on_other = other.nearest_on_spine(one.nearest_on_spine(other.nearest_on_spine(one.at)))
  apart = one.nearest_on_spine(on_other) - on_other
  Contact { gap: apart.length() - one.radius() - other.radius(), away: apart.normalize_or_zero() }
}

pub fn step(edit lice: List<Louse>, seconds: F32) {
  for edit louse in lice {
    louse.walk(seconds)
    (louse.touching, louse.is_climbing) = (0, false)
  }

  for later in 0..lice.size {
    for earlier in 0..later {
      if (lice[later].at - lice[earlier].at).length_squared() > 42 { continue }
      met = contact(lice[later], lice[earlier])
      if met.gap > touching_gap { continue }
      meet(edit lice[later], met, seconds)
      meet(edit lice[earlier], Contact { gap: met.gap, away: met.away * -1 }, seconds)
    }
  }

  for edit louse in lice { louse.at = pen.keep_inside(louse.at, louse.length / 2) }
}

// Only a walker gives way, so no crush of neighbors can ever shove a sleeper out of bed.
fn meet(edit louse: Louse, met: Contact, seconds: F32) {
  louse.touching += 1
  if met.gap < -climbing_overlap { louse.is_climbing = true }
  if met.gap > 0 or not louse.activity.is_walking() { return }

  // A wanderer goes around, but one with somewhere to be pushes on and climbs over.
  firmness: F32 = if louse.activity == :wandering { 30 } else { 2.5 }
  louse.at += met.away * (-met.gap * firmness * seconds)

  // It turns to slide along the other's flank, which is why sleepers end up side by side.
  head_on = max(-louse.forward().dot(met.away), 0)
  side = louse.forward().cross(met.away).sign()
  louse.heading += side * head_on * seconds * (if louse.activity == :wandering { 6 } else { 1.5 })
}
