// One woodlouse's body: how it walks, turns and curls. What it chooses to do is in rules/mind.
import math { tau }
import random { Rng }
import shading { Vec2, direction, mix, saturate }
import ../rules/comfort
import ../rules/mind { Activity, Needs, Roll, Turn }
import ../rules/senses { Antenna, Percent, Senses, Spots, Stance }
import ../rules/water { LouseId, Store, Water }
import ./pen

// `swerve` is how fast it's turning, in radians a second, and `stride` is how far it has walked.
// `curl` runs from 0 when it's flat to 1 when it's a ball.
pub data Louse {
  id: LouseId,
  at: Vec2,
  heading: F32,
  length: F32,
  activity: Activity = :wandering,
  hunger: Size = 0,
  touching: Size = 0,
  darkness: Percent = 0,
  is_climbing: Bool = false,
  speed: F32 = 0,
  swerve: F32 = 0,
  wanted_swerve: F32 = 0,
  stride: F32 = 0,
  curl: F32 = 0,
}

// Every sixth woodlouse is a youngster.
pub fn Louse.new(id: LouseId, at: Vec2, edit rng: Rng) -> Louse {
  (turn, growth) = rng.float32_pair()
  length = (if id % 6 == 5 { 3.5 } else { 4.6 }) + growth * 0.8
  Louse { id, at, heading: turn * tau, length, hunger: rng.below(mind.hungry_at) }
}

pub fn Louse.forward(self) -> Vec2 { direction(@heading) }

// For bumping and touching, a body is all that lies within `radius` of its spine.
pub fn Louse.radius(self) -> F32 { @length * 0.28 }

pub fn Louse.nearest_on_spine(self, to: Vec2) -> Vec2 {
  (forward, half) = (@forward(), @length * 0.21 * (1 - @curl))
  @at + forward * (to - @at).dot(forward).clamp(-half, half)
}

pub fn Louse.needs(self, supply: Water) -> Needs {
  Needs { water: supply.held(water.body(@id)), hunger: @hunger }
}

pub fn Louse.sense(self, spots: Spots) -> Senses {
  stance = Stance {
    column: pen.column_at(@at),
    row: pen.row_at(@at),
    left: @antenna(-0.65),
    right: @antenna(0.65),
    was_dark: @darkness,
  }

  senses.sense(spots, stance, @touching)
}

fn Louse.antenna(self, angle: F32) -> Antenna {
  tip = direction(@heading + angle) * 1.9
  Antenna {
    across: tip.x.round().to_int_clamped(-senses.reach, senses.reach),
    down: tip.y.round().to_int_clamped(-senses.reach, senses.reach),
  }
}

// ## Each tick

// It loses water to the air that it lies in, grows hungrier, and then makes up its mind. `whim` is
// a random nudge to its steering.
pub fn Louse.live(edit self, spots: Spots, edit supply: Water, roll: Roll, whim: F32) {
  // These tie the body to the rules: it dries as they say, and nothing else ends a rest.
  spec sensed = (old self).sense(spots)
  spec had = (old supply).held(water.body(old @id))
  claim supply.held(water.body(@id)) == max(had - comfort.drying(sensed.here, old @touching), 0)
  claim @hunger == min(old @hunger + 1, mind.hungry_at)
  claim if old @activity == :resting {
    @activity == Activity.resting.next(@needs(supply), sensed, roll)
  }

  // Whatever it's after, it decides and steers by its senses.
  claim @activity == (old self).footed_activity().next(@needs(supply), sensed, roll)
  claim identical(@wanted_swerve, steer(old @wanted_swerve, @activity.turn(sensed), whim))

  // No food can keep one that's full.
  claim if old @hunger == 0 { @activity != :eating }

  // What it loses goes into the air where it lies.
  spec breathed = water.air(pen.patch_at(old @at))
  claim supply.held(breathed) == (old supply).held(breathed) + had - supply.held(water.body(@id))

  felt = @sense(spots)
  before = @needs(supply)
  needs = before.after_tick(felt)
  supply.move(water.body(@id), water.air(pen.patch_at(@at)), before.water - needs.water)
  (@hunger, @darkness) = (needs.hunger, felt.here.dark)
  @activity = @footed_activity().next(needs, felt, roll)
  @wanted_swerve = steer(@wanted_swerve, @activity.turn(felt), whim)
}

// It can't lie down on another's back, so it walks on until it has floor under its feet.
pub fn Louse.footed_activity(self) -> Activity {
  // Being climbed on never disturbs one that has stopped.
  claim @activity.is_walking() or result == @activity

  if @is_climbing and @activity is :wandering | :leaving(0) { :leaving(2) } else { @activity }
}

pub fn steer(swerve: F32, turn: Turn, whim: F32) -> F32 {
  swerve * 0.6 + F32(turn) / 60 + whim * 0.42
}

// A parched one soaks up any water that it's lying in, and the night's dew.
pub fn Louse.drink(self, edit supply: Water, is_night: Bool) {
  // A body never takes in more than it can hold.
  claim supply.held(water.body(@id)) <= max((old supply).held(water.body(@id)), mind.full_body)

  // It can't drink from afar.
  claim every store: Store {
    store == water.body(@id)
      or store == water.puddle(pen.patch_at(@at))
      or (store == water.room and is_night)
      or supply.held(store) == (old supply).held(store)
  }

  if @activity is :drinking | :parched {
    @take_in(edit supply, water.puddle(pen.patch_at(@at)), water.microliter)
  }

  if @activity == :parched and is_night { @take_in(edit supply, water.room, water.microliter / 8) }
}

fn Louse.take_in(self, edit supply: Water, from: Store, most: Size) {
  body = water.body(@id)
  supply.move(from, body, (mind.full_body - supply.held(body)).clamp(0, most))
}

// ## Each step

table pace(activity: Activity) -> F32 {
  :wandering                  => 10
  :leaving(_)                 => 7
  :foraging or :seeking_water => 12
  else                        => 0
}

pub fn Louse.walk(edit self, seconds: F32) {
  @curl = saturate(@curl + seconds * (if @activity.is_curled() { 5 } else { -1.6 }))
  @speed = mix(@speed, pace(@activity) * @length / 5 * (1 - @curl), seconds * 12)
  @swerve = mix(@swerve, if @activity.is_walking() { @wanted_swerve } else { 0 }, seconds * 10)
  @heading = (@heading + @swerve * seconds).floor_mod(tau)
  @stride = (@stride + @speed * seconds).floor_mod(100 * tau)
  @at += @forward() * (@speed * seconds)
  if @activity.is_walking() { @turn_from_fence(seconds) }
}

// Within an antenna's length of the fence, it turns until it's facing a little away.
fn Louse.turn_from_fence(edit self, seconds: F32) {
  inward = (pen.keep_inside(@at, @length) - @at).normalize() else return
  if @forward().dot(inward) > 0.35 { return }
  @heading += seconds * (if @forward().cross(inward) >= 0 { 4.5 } else { -4.5 })
}
