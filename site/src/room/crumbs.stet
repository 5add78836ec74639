// Biscuit crumbs. They can only be smelled from a few body lengths away.
import random { Rng }
import shading { Vec2, saturate }
import ../rules/patches { Patch }
import ../rules/senses { Percent, Spots }
import ./fort { Covers }
import ./louse { Louse }
import ./pen
import ./puddles

pub const whole_crumb = 150
const smell_radius: F32 = 13
const eating_radius: F32 = 3

// One bite takes away this much hunger.
const bite = 60

// Someone at the table keeps dropping crumbs, so there are seldom fewer than this.
const usual_count = 6
const most_crumbs = 40

// `fall` runs from 1 when it's dropped to 0 when it has landed.
pub data Crumb { at: Vec2, seed: F32, bites: Size = whole_crumb, fall: F32 = 1 }

pub type Crumbs { pub readonly all: List<Crumb> = [] }

pub fn Crumbs.new() -> Crumbs { Crumbs {} }

// Returns false if the floor has too many already.
pub fn Crumbs.drop(edit self, at: Vec2, edit rng: Rng, fall: F32 = 1) -> Bool {
  if @all.size >= most_crumbs { return false }
  @all.push(Crumb { at: pen.keep_inside(at, 3), seed: rng.float32_pair().0 * 100, fall })
  true
}

// These only land on bare floor, so a woodlouse has to come out for them, and not in the coins'
// puddles.
pub fn Crumbs.replenish(edit self, covers: Covers, edit rng: Rng, fall: F32 = 1) {
  at = pen.random_place(edit rng, 6)
  var is_bare = puddles.coins.all(coin => (coin - at).length() > 11)
  pen.each_patch(at - 4, at + 4, patch => if covers[patch].layers > 0 { is_bare = false })
  if is_bare and @all.size < usual_count { _ = @drop(at, edit rng, fall: fall) }
}

pub fn Crumbs.step(edit self, seconds: F32) {
  for edit crumb in @all { crumb.fall = saturate(crumb.fall - seconds * 1.6) }
}

pub fn Crumbs.spread_scent(self, edit spots: Spots) {
  claim every patch, spot in spots { @accounts_for(spot.scent, patch) }

  for edit spot in spots { spot.scent = 0 }
  for crumb in @all {
    pen.each_patch(crumb.at - smell_radius, crumb.at + smell_radius, patch => {
      spots[patch].scent = max(spots[patch].scent, crumb.scent_on(patch))
    })
  }
}

fn Crumb.scent_on(self, patch: Patch) -> Percent {
  distance = (pen.middle_of(patch) - @at).length()
  ((smell_radius - distance) / (smell_radius - eating_radius) * 100).to_int_clamped(0, 100)
}

// Only crumbs have a smell, so it can't lead to a shelter.
pub spec fn Crumbs.accounts_for(self, scent: Percent, patch: Patch) -> Bool {
  scent == 0 or any crumb in @all { scent == crumb.scent_on(patch) }
}

// A woodlouse that's eating takes one bite of a crumb that it can reach.
pub fn Crumbs.feed(edit self, edit louse: Louse) {
  if louse.activity != :eating { return }
  place = pen.middle_of(pen.patch_at(louse.at))
  found = @all.find_where(crumb => (crumb.at - place).length() <= eating_radius) else return
  louse.hunger = max(louse.hunger - bite, 0)
  @all[found].bites = max(@all[found].bites - 1, 0)
  @all.retain(crumb => crumb.bites > 0)
}
