// Water on the floor. It spreads, dries in the sun and soaks into cloth. What the room's air can't
// hold comes back as dew on a few cold coins, so there's always somewhere to drink.
import random { Rng }
import shading { Vec2, vec2 }
import ../rules/patches { Patch }
import ../rules/senses { Spots }
import ../rules/water { Water, microliter }
import ./air
import ./cloth { Cloth }
import ./fort { Covers }
import ./pen
import ./sky { Sky }

// Turned half way round, the coins are in the same places, so they favor neither of the twin
// cloths.
pub const coins = [vec2(74, 12), vec2(86, 88), vec2(13, 87), vec2(147, 13)]

// A patch holds this much before it spills onto its neighbors, and feels wet from `wet_depth` on.
pub const full_depth = 40 * microliter
const wet_depth = 6 * microliter

pub fn fill(edit supply: Water) {
  for coin in coins { splash(edit supply, coin, 600 * microliter) }
}

// Pours new water on the floor, a patch at a time from the middle outward.
pub fn splash(edit supply: Water, at: Vec2, amount: Size) {
  claim supply.supplied == old supply.supplied + amount
  claim supply.has_same_bodies(old supply)

  var nearby = List<Patch>()
  pen.each_patch(at - 10, at + 10, patch => nearby.push(patch))
  nearby.sort_by(patch => (pen.middle_of(patch) - at).length_squared())

  var left = amount
  for patch in nearby {
    share = min(left, full_depth)
    supply.pour(water.puddle(patch), share)
    left -= share
  }

  supply.pour(water.puddle(pen.patch_at(at)), left)
}

pub fn is_wet(supply: Water, patch: Patch) -> Bool { supply.held(water.puddle(patch)) >= wet_depth }

pub fn tick(edit supply: Water, spots: Spots, covers: Covers, cloths: [Cloth]) {
  claim supply.has_same_bodies(old supply)

  for patch, spot in spots {
    if supply.held(water.puddle(patch)) == 0 { continue }
    supply.move(water.puddle(patch), water.air(patch), (100 - spot.damp) * (130 - spot.dark))
    if covers[patch].layers > 0 { soak(edit supply, patch, covers[patch].lowest, cloths) }
  }

  patches.each_border((one, other) => {
    supply.exchange(water.puddle(one), water.puddle(other), spill(supply, one, other))
  })
}

fn soak(edit supply: Water, patch: Patch, id: water.ClothId, cloths: [Cloth]) {
  cloth = cloths.first_where(cloth => cloth.id == id) else panic("a cover names a missing cloth")
  thirst = max(air.capacity(cloth) - supply.held(water.cloth(id)), 0)
  supply.move(water.puddle(patch), water.cloth(id), min(thirst, microliter))
}

// Water finds its level within a puddle, but only spreads to dry floor once it's brimming.
fn spill(supply: Water, one: Patch, other: Patch) -> Int {
  (here, there) = (supply.held(water.puddle(one)), supply.held(water.puddle(other)))
  if max(here, there) > full_depth or min(here, there) > full_depth / 2 {
    (here - there) / 8
  } else {
    0
  }
}

// The air cools at night, and then some dew falls on the open floor too.
pub fn form_dew(edit supply: Water, sky: Sky, covers: Covers, edit rng: Rng) {
  claim supply.has_same_bodies(old supply)

  for coin in coins {
    supply.move(
      water.room,
      water.puddle(pen.patch_at(coin)),
      air.room_excess(supply, air.usual_humidity) / 200,
    )
  }

  if sky.hour() == :night and air.room_excess(supply, 26) > 0 and rng.chance(0.12) {
    patch = rng.below(patches.count)
    if covers[patch].layers == 0 {
      supply.move(water.room, water.puddle(patch), 25 * microliter)
    }
  }
}
