// How vapor moves. In the open it's soon lost to the room. Under a cloth it lingers and soaks into
// the cotton, so a crowd's breath keeps its whole shelter damp.
import ../rules/patches { Patch }
import ../rules/senses { Percent }
import ../rules/water { Water, microliter }
import ./cloth { Cloth }
import ./fort { Cover, Covers }

// The picoliters that saturate the air of one patch, and the air of the room.
const patch_capacity = 250_000
const room_capacity = 2000 * microliter

// A cloth can hold this many picoliters for each square unit. A dry one is at peace with air of the
// usual humidity.
const cotton_capacity = 30_000
pub const usual_humidity = 35

pub fn fill(edit supply: Water) {
  supply.pour(water.room, room_capacity * usual_humidity / 100)
  for patch in 0..patches.count {
    supply.pour(water.air(patch), patch_capacity * usual_humidity / 100)
  }
}

pub fn damp(supply: Water, patch: Patch) -> Percent {
  min(supply.held(water.air(patch)) * 100 / patch_capacity, 100)
}

// The picoliters by which the room's air is damper than `humidity`.
pub fn room_excess(supply: Water, humidity: Percent) -> Size {
  max(supply.held(water.room) - room_capacity * humidity / 100, 0)
}

pub fn capacity(cloth: Cloth) -> Size {
  (cloth.pattern.width * cloth.pattern.height).to_int_clamped(1, 10_000) * cotton_capacity
}

pub fn wetness(supply: Water, cloth: Cloth) -> Percent {
  min(supply.held(water.cloth(cloth.id)) * 100 / capacity(cloth), 100)
}

pub fn tick(edit supply: Water, covers: Covers, cloths: [Cloth]) {
  claim supply.has_same_bodies(old supply)

  mix_sideways(edit supply, covers)

  var balances = [0; water.most_cloths]
  for cloth in cloths {
    balances[cloth.id] = balance_with(supply, cloth)

    // A cloth dries faster when it's held up in the air.
    drying_ticks = if cloth.is_down() { 180 } else { 80 }
    supply.move(
      water.cloth(cloth.id),
      water.room,
      supply.held(water.cloth(cloth.id)) / drying_ticks,
    )
  }

  room_level = supply.held(water.room) / (room_capacity / patch_capacity)
  for patch, cover in covers {
    here = water.air(patch)
    if cover.layers == 0 {
      supply.exchange(here, water.room, (supply.held(here) - room_level) / 5)
    } else {
      supply.exchange(
        here,
        water.cloth(cover.lowest),
        (supply.held(here) - balances[cover.lowest]) / 10,
      )
    }
  }
}

// The picoliters in a patch's air at which it neither wets this cloth nor dries it.
fn balance_with(supply: Water, cloth: Cloth) -> Int {
  dry = patch_capacity * usual_humidity / 100
  dry
    + (patch_capacity - dry) * (supply.held(water.cloth(cloth.id)) / 1000)
      / (capacity(cloth) / 1000)
}

fn mix_sideways(edit supply: Water, covers: Covers) {
  patches.each_border((one, other) => {
    difference = supply.held(water.air(one)) - supply.held(water.air(other))
    supply.exchange(
      water.air(one),
      water.air(other),
      difference / resistance(covers[one], covers[other]),
    )
  })
}

// Vapor only seeps out slowly under a hem.
fn resistance(one: Cover, other: Cover) -> Int {
  if (one.layers == 0) == (other.layers == 0) { 6 } else { 42 }
}
