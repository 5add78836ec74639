// All the water in the room, counted in whole picoliters. Other modules can only pour it in or move
// it about, so whatever they do, none is made or lost.
import ./patches { Patch }

pub const microliter = 1_000_000
pub const most_lice = 72
pub const most_cloths = 8

pub type LouseId = Int where 0 <= it < most_lice
pub type ClothId = Int where 0 <= it < most_cloths

// The stores lie in one list: the bodies, the cloths, the air and then the puddles.
const first_cloth = most_lice
const first_air = first_cloth + most_cloths
const first_puddle = first_air + 1 + patches.count
const store_count = first_puddle + patches.count

// Something that can hold water.
pub type Store { index: Int } where 0 <= index < store_count

pub fn body(louse: LouseId) -> Store { Store { index: louse } }

pub fn cloth(id: ClothId) -> Store { Store { index: first_cloth + id } }

// The well-stirred air of the whole room.
pub const room = Store { index: first_air }

// The thin layer of air that lies on one patch of floor, which is what a woodlouse breathes.
pub fn air(patch: Patch) -> Store { Store { index: first_air + 1 + patch } }

pub fn puddle(patch: Patch) -> Store { Store { index: first_puddle + patch } }

pub type Water { amounts: List<Size>, pub readonly supplied: Size }
  where amounts.size == store_count
  claim @amounts.sum() == @supplied

pub fn Water.new() -> Water {
  claim result.supplied == 0

  Water { amounts: List.filled(store_count, 0), supplied: 0 }
}

pub fn Water.held(self, store: Store) -> Size { @amounts[store.index] }

pub spec fn Water.has_same_bodies(self, other: Water) -> Bool {
  every id: LouseId { @held(body(id)) == other.held(body(id)) }
}

// Brings new water into the room. Nothing else changes the amount supplied.
pub fn Water.pour(edit self, to: Store, amount: Size) {
  claim @supplied == old @supplied + amount
  claim @held(to) == old @held(to) + amount
  claim every other: Store { other == to or @held(other) == (old self).held(other) }

  @amounts[to.index] += amount
  @supplied += amount
}

// Moves `amount`, or all that `from` has if that's less.
pub fn Water.move(edit self, from: Store, to: Store, amount: Size) {
  spec moved = if from == to { 0 } else { min(amount, old @held(from)) }
  claim @supplied == old @supplied
  claim @held(from) == old @held(from) - moved and @held(to) == old @held(to) + moved
  claim every other: Store {
    other == from or other == to or @held(other) == (old self).held(other)
  }

  taken = min(amount, @amounts[from.index])
  @amounts[from.index] -= taken
  @amounts[to.index] += taken
}

// Moves water from `a` to `b`, or back again if the amount is negative.
pub fn Water.exchange(edit self, a: Store, b: Store, amount: Int) {
  claim @supplied == old @supplied

  if amount > 0 { @move(a, b, amount) } else if amount < 0 { @move(b, a, -amount) }
}

// Where the water is, in microliters.
pub data Tally { bodies: Int, cloth: Int, air: Int, puddles: Int, supplied: Int }

// Rounding the running totals, and not each part, lets the figures on the page add up exactly.
pub fn Water.tally(self) -> Tally {
  claim result.bodies + result.cloth + result.air + result.puddles == result.supplied
  claim result.supplied == @supplied / microliter
  claim is_rounded(result.bodies, @amounts[..first_cloth].sum())
  claim is_rounded(result.cloth, @amounts[first_cloth..first_air].sum())
  claim is_rounded(result.air, @amounts[first_air..first_puddle].sum())
  claim is_rounded(result.puddles, @amounts[first_puddle..].sum())

  to_bodies = @amounts[..first_cloth].sum()
  to_cloth = to_bodies + @amounts[first_cloth..first_air].sum()
  to_air = to_cloth + @amounts[first_air..first_puddle].sum()
  to_puddles = to_air + @amounts[first_puddle..].sum()
  Tally {
    bodies: to_bodies / microliter,
    cloth: to_cloth / microliter - to_bodies / microliter,
    air: to_air / microliter - to_cloth / microliter,
    puddles: to_puddles / microliter - to_air / microliter,
    supplied: @supplied / microliter,
  }
}

// Each kind of store lies in the part of the list that `tally` adds up for that kind.
pub proof fn stores_are_tallied_by_kind(louse: LouseId, id: ClothId, patch: Patch) {
  claim body(louse).index < first_cloth <= cloth(id).index < first_air
  claim first_air <= room.index < air(patch).index < first_puddle <= puddle(patch).index
}

spec fn is_rounded(microliters: Int, picoliters: Int) -> Bool {
  picoliters - microliter < microliters * microliter < picoliters + microliter
}
