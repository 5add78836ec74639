// How fast a woodlouse dries out, and how long it cares to rest, in one place and one company.
import ./senses { Percent, Spot }

// The rules are applied in ticks.
pub const ticks_per_second = 10

// There's only room for this many neighbors against a woodlouse's sides.
const most_neighbors = 5

// The picoliters that even the snuggest woodlouse breathes out in a tick.
pub const breath = 8000

// The picoliters that a woodlouse loses in a tick. Sun and dry air draw water through its shell,
// but not through the parts that neighbors cover.
pub fn drying(spot: Spot, touching: Size) -> Size {
  claim result >= breath

  bare_percent = 100 - 15 * min(touching, most_neighbors)
  breath + parching(spot) * bare_percent / 100
}

fn parching(spot: Spot) -> Size { (100 - spot.damp) * (550 - 5 * spot.dark) }

// How many ticks a rest lasts on average, if hunger or thirst doesn't end it first.
pub fn patience(spot: Spot, touching: Size) -> Size {
  claim result >= 1

  snugness(spot) * company(touching)
}

table company(touching: Size) -> Size {
  0    => 1
  1    => 6
  2    => 16
  3    => 23
  4    => 27
  else => 30
}

fn snugness(spot: Spot) -> Size { 2 + gloom(spot.dark) * (15 + mugginess(spot.damp)) / 100 }

// Only deep shade counts for much.
fn gloom(dark: Percent) -> Size { dark * dark * dark / 10_000 }

// Damp counts for more the more there is. That's what lets a large crowd, with all its breath, draw
// a smaller one away from an identical cloth.
pub fn mugginess(damp: Percent) -> Size {
  extra = max(damp - 40, 0)
  extra * extra * extra / 700
}

pub proof fn neighbors_never_harm(spot: Spot, fewer: Size, more: Size) {
  require fewer <= more
  claim drying(spot, more) <= drying(spot, fewer)
  claim patience(spot, more) >= patience(spot, fewer)
}

// A woodlouse that ignored its neighbors would satisfy the rule above, so this says that they
// count.
pub proof fn each_neighbor_helps(spot: Spot, touching: Size) {
  require touching < most_neighbors
  claim spot.damp == 100 or drying(spot, touching + 1) < drying(spot, touching)
  claim patience(spot, touching + 1) > patience(spot, touching)
}

pub proof fn shelter_never_dries(spot: Spot, snugger: Spot, touching: Size) {
  require snugger.dark >= spot.dark and snugger.damp >= spot.damp
  claim drying(snugger, touching) <= drying(spot, touching)

  prove parching(snugger) <= parching(spot)
}

pub proof fn shelter_never_unsettles(spot: Spot, snugger: Spot, touching: Size) {
  require snugger.dark >= spot.dark and snugger.damp >= spot.damp
  claim patience(snugger, touching) >= patience(spot, touching)

  prove mugginess(snugger.damp) >= mugginess(spot.damp)
}
