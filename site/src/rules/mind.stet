// What a woodlouse decides to do at each tick. It goes by its own needs, its senses and a roll of
// the dice, and is told nothing else about the world.
import ./comfort
import ./senses { Senses, Spot }
import ./water { microliter }

pub const full_body = 60 * microliter
pub const thirsty_below = full_body * 45 / 100
pub const parched_below = full_body * 8 / 100
pub const revived_at = full_body * 25 / 100
const refreshed_at = full_body * 97 / 100
const sips_below = full_body * 80 / 100

// Hunger grows by one at each tick.
pub const hungry_at = 240 * comfort.ticks_per_second

// It grows before a woodlouse decides anything, so this is the least that one ever feels.
const sated_at = 1

// A woodlouse that gets up walks on for this many ticks before it will lie down again.
const leaving_ticks = 27

// `water` is in picoliters.
pub data Needs { water: Size, hunger: Size }

fn Needs.is_content(self) -> Bool { @water >= thirsty_below and @hunger < hungry_at }

pub fn Needs.after_tick(self, felt: Senses) -> Needs {
  Needs {
    water: max(@water - comfort.drying(felt.here, felt.touching), 0),
    hunger: min(@hunger + 1, hungry_at),
  }
}

// Each value is equally likely.
pub const dice_sides = 1_000_000
pub type Roll = Int where 0 <= it < dice_sides

// `leaving` and `startled` count down the ticks that they have left.
pub type Activity =
  | wandering
  | resting
  | leaving(ticks: Size)
  | foraging
  | eating
  | seeking_water
  | drinking
  | startled(ticks: Size)
  | parched

pub fn Activity.is_walking(self) -> Bool {
  // Jostling's claims spare whoever isn't walking, so this is what makes them spare a sleeper.
  claim if self == :resting { not result }

  self is :wandering | :leaving(_) | :foraging | :seeking_water
}

pub fn Activity.is_curled(self) -> Bool { self is :startled(_) | :parched }

pub fn Activity.next(self, needs: Needs, felt: Senses, roll: Roll) -> Activity {
  // Hunger ends even the snuggest rest.
  claim if needs.hunger >= hungry_at { result != :resting }

  // A contented sleeper that's left in peace gets up with a chance of one in its patience.
  claim if self == :resting and needs.is_content() and felt.glare == 0 {
    (result == :resting) == (roll * comfort.patience(felt.here, felt.touching) >= dice_sides)
  }

  if needs.water < parched_below { return :parched }

  match self {
    :parched if needs.water < revived_at => :parched
    :startled(ticks) if ticks > 0 => :startled(ticks - 1)
    :startled(_) => :leaving(leaving_ticks)
    :eating if needs.hunger > sated_at and is_at_food(felt) => :eating
    :drinking if needs.water < refreshed_at and felt.here.is_wet => :drinking
    :resting if felt.glare > 50 and roll % 5 < 2 => :startled(15 + roll % 31)
    :resting => if stays(needs, felt, roll) { :resting } else { :leaving(leaving_ticks) }
    else => @next_on_foot(needs, felt, roll)
  }
}

fn Activity.next_on_foot(self, needs: Needs, felt: Senses, roll: Roll) -> Activity {
  if needs.water < sips_below and felt.here.is_wet { return :drinking }
  if needs.hunger > hungry_at / 2 and is_at_food(felt) { return :eating }
  if needs.water < thirsty_below { return :seeking_water }
  if needs.hunger >= hungry_at { return :foraging }
  if self is :leaving(ticks) and ticks > 0 { return :leaving(ticks - 1) }
  if settles(felt, roll) { :resting } else { :wandering }
}

fn is_at_food(felt: Senses) -> Bool { felt.here.scent == 100 }

fn stays(needs: Needs, felt: Senses, roll: Roll) -> Bool {
  needs.is_content() and roll * comfort.patience(felt.here, felt.touching) >= dice_sides
}

// A place that's good for a long rest is also more tempting to stop at.
fn settles(felt: Senses, roll: Roll) -> Bool {
  not felt.here.is_wet and roll < 950 + 125 * min(comfort.patience(felt.here, felt.touching), 1500)
}

// From -100 for hard left to 100 for hard right.
pub type Turn = Int where -100 <= it <= 100

// A woodlouse turns toward whichever antenna finds more of what it's after.
pub fn Activity.turn(self, felt: Senses) -> Turn {
  (@appeal(felt.right) - @appeal(felt.left)).clamp(-100, 100)
}

// Shade alone hardly draws a wanderer, so it walks right through a shelter where nobody lives.
fn Activity.appeal(self, spot: Spot) -> Int {
  wetness = if spot.is_wet { 100 } else { 0 }
  match self {
    :foraging => spot.scent * 4
    :seeking_water => wetness
    :wandering | :leaving(_) => spot.dark / 7 + comfort.mugginess(spot.damp) * 2 - wetness
    else => 0
  }
}

// ## A whole rest, in more company and in less

// One tick of a rest, as it goes for a woodlouse with `fewer` neighbors and for its twin with
// `more`.
pub data Tick { felt: Senses, roll: Roll, fewer: Size, more: Size } where fewer <= more

// How many of these ticks a woodlouse rests through. It dries and grows hungry as it does.
spec fn length_of_rest(ticks: [Tick], needs: Needs, has_more: Bool) -> Int {
  claim result >= 0

  tick = ticks.first() else return 0
  felt = Senses { ..tick.felt, touching: if has_more { tick.more } else { tick.fewer } }
  later = needs.after_tick(felt)
  if Activity.resting.next(later, felt, tick.roll) != :resting { return 0 }
  1 + length_of_rest(ticks[1..], later, has_more)
}

// However the light, the damp and the dice go, the twin in more company never gets up first.
pub proof fn company_never_shortens_a_rest(ticks: [Tick], lonely: Needs, snug: Needs) {
  require snug.hunger == lonely.hunger and snug.water >= lonely.water
  claim length_of_rest(ticks, snug, true) >= length_of_rest(ticks, lonely, false)

  tick = ticks.first() else return
  comfort.neighbors_never_harm(tick.felt.here, tick.fewer, tick.more)
  company_never_shortens_a_rest(
    ticks[1..],
    lonely.after_tick(Senses { ..tick.felt, touching: tick.fewer }),
    snug.after_tick(Senses { ..tick.felt, touching: tick.more }),
  )
}
