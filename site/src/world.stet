// Everything in the room, and the order in which it moves. Nothing here needs a GPU.
import random { Rng }
import shading { Vec2, vec2 }
import ./room/air
import ./room/census { Census }
import ./room/cloth { Pattern, Pose }
import ./room/jostling
import ./room/crumbs { Crumbs }
import ./room/deeds { Deed, Refusal }
import ./room/diary { Diary }
import ./room/dropper { Dropper }
import ./room/fort { Covers, Fort }
import ./room/louse { Louse }
import ./room/pen
import ./room/puddles
import ./room/sky { Sky }
import ./room/turns
import ./rules/comfort
import ./rules/mind
import ./rules/patches
import ./rules/senses { Spot, Spots }
import ./rules/water { ClothId, Water }

// Bodies move at every step, and the rules are applied at every tick.
pub const steps_per_second = 60
const steps_per_tick = steps_per_second / comfort.ticks_per_second
const step_seconds: F32 = 1.0 / steps_per_second

pub type World {
  pub readonly water: Water,
  pub readonly lice: List<Louse> = [],
  pub readonly fort: Fort,
  pub readonly crumbs: Crumbs,
  pub readonly dropper: Dropper,
  pub readonly spots: Spots,
  pub readonly diary: Diary,
  pub readonly next_pattern: Pattern = :dots,
  steps: Size = 0,
  rng: Rng,
}
  // No two woodlice share a body's water.
  claim every i, louse in @lice { louse.id == i }

  // So what `perform` and `step` claim holds of all that can happen to a world. In particular, a
  // child only affects a woodlouse by way of its senses.
  claim every method except [perform] { @water.supplied == old @water.supplied }
  claim every method except [step, tick] {
    identical(@lice, old @lice) and @water.has_same_bodies(old @water)
  }

pub fn World.new(seed: Int) -> World {
  var world = World {
    water: Water(),
    fort: twin_cloths(),
    crumbs: Crumbs(),
    dropper: Dropper(),
    diary: Diary(),
    spots: List.filled(patches.count, Spot {}),
    rng: random.new(seed),
  }

  air.fill(edit world.water)
  puddles.fill(edit world.water)

  // The twins are both still a little damp from the wash, so the woodlice soon take to them.
  for cloth in world.fort.cloths {
    world.water.pour(water.cloth(cloth.id), air.capacity(cloth) * 3 / 10)
  }

  for id in 0..water.most_lice {
    at = pen.random_place(edit world.rng, 4)
    world.lice.push(Louse.new(id, at, edit world.rng))
    world.water.pour(water.body(id), mind.full_body * world.rng.between(75, 100) / 100)
  }

  covers = world.fort.covers()
  for _ in 0..30 { world.crumbs.replenish(covers, edit world.rng, fall: 0) }
  world.survey(covers)
  world
}

// Two identical cloths, each the same way from the middle, so that neither has an advantage.
fn twin_cloths() -> Fort {
  var twins = Fort()
  for offset in [vec2(-39, 0), vec2(39, 0)] {
    _ = twins.drape(:gingham, Pose { at: pen.center + offset, angle: -0.13 }, lift: 0)
  }

  twins
}

pub fn World.seconds(self) -> F64 { F64(@steps) / steps_per_second }

pub fn World.whole_seconds(self) -> Size { @steps / steps_per_second }

pub fn World.census(self) -> Census { Census.of(@lice, @fort.cloths) }

pub fn World.sky(self) -> Sky { Sky.at(@seconds()) }

// ## What a child can do

// Returns the reason if it can't be done.
pub fn World.perform(edit self, deed: Deed) -> Refusal? {
  // Only a drip brings any water into the room, and nothing takes any out.
  claim @water.supplied
    == old @water.supplied
      + (if deed is :drip(_) and result is none { dropper.drop_size } else { 0 })

  match deed {
    :slide(at) => if not @fort.grab(at, false) { return :no_cloth }
    :lift(at) => if not @fort.grab(at, true) { return :no_cloth }
    :move_hand(to) => @fort.move_hand(to)
    :let_go => for id in @fort.let_go() { @wring_out(id) }
    :join(at) => if not @fort.toggle_button(at) { return :no_overlap }
    :drape(at) => if not @drape(at) { return :out_of_cloth }
    :crumb(at) => if not @crumbs.drop(at, edit @rng) { return :too_crumby }
    :drip(at) => if not @dropper.drip(at, edit @water) { return :dropper_empty }
  }

  @diary.note(deed, @whole_seconds())
  none
}

// It's no deed, and a cloth that was over the fence floats back into the pen.
pub fn World.empty_hand(edit self) {
  claim @is_emptied(old self)

  @fort.set_down()
  @diary.note(:let_go, @whole_seconds())
}

// It's just like `other`, down to the dice, but with nothing in hand.
pub spec fn World.is_emptied(self, other: World) -> Bool {
  identical(self, World { ..other, fort: @fort, diary: @diary })
    and @fort.is_emptied(other.fort)
    and @diary.is_emptied(other.diary)
}

// The scraps come out of the basket in turn, and fall at any angle.
fn World.drape(edit self, at: Vec2) -> Bool {
  pose = Pose { at, angle: @rng.float32_pair().0 - 0.5 }
  if not @fort.drape(@next_pattern, pose) { return false }
  @next_pattern = Pattern.all[(Int(@next_pattern) + 1) % Pattern.all.size]
  true
}

// The water of a cloth that's put away stays in the room.
fn World.wring_out(edit self, id: ClothId) {
  @water.move(water.cloth(id), water.room, @water.held(water.cloth(id)))
}

// ## Time passing

pub fn World.step(edit self) {
  claim @water.supplied == old @water.supplied

  // Nothing happens to the woodlice but their walking and jostling, which is told nothing of the
  // room, and at each tick one turn apiece.
  spec moved = jostled(old @lice)
  claim if @steps % steps_per_tick == 0 {
    last turns.roll_dice returned rolled
      and turns.are_all_fair(moved, old @water, @lice, @water, @spots, rolled)
  } else {
    identical(@lice, moved) and @water.has_same_bodies(old @water)
  }

  @steps += 1
  @fort.step(step_seconds)
  @crumbs.step(step_seconds)
  @dropper.step(step_seconds)
  jostling.step(edit @lice, step_seconds)
  if @steps % steps_per_tick == 0 { @tick() }
  if @steps % steps_per_second == 0 { @diary.observe(@census(), @fort.cloths, @whole_seconds()) }
}

// This is only for the claim above, which can't edit a list.
fn jostled(take lice: List<Louse>) -> List<Louse> {
  jostling.step(edit lice, step_seconds)
  lice
}

fn World.tick(edit self) {
  claim @steps == old @steps
  claim last turns.roll_dice returned rolled
    and turns.are_all_fair(old @lice, old @water, @lice, @water, @spots, rolled)

  // What they sense is the room as it is.
  claim before turns.take_all(_, _, spots, supply, food, told_night) {
    is_true_survey(spots, (old self).sky(), (old @fort).covers(), supply, food)
      and told_night == ((old self).sky().hour() == :night)
  }

  covers = @fort.covers()
  air.tick(edit @water, covers, @fort.cloths)
  puddles.tick(edit @water, @spots, covers, @fort.cloths)
  puddles.form_dew(edit @water, @sky(), covers, edit @rng)
  if @rng.chance(0.05) { @crumbs.replenish(covers, edit @rng) }
  @survey(covers)
  is_night = @sky().hour() == :night
  dice = turns.roll_dice(@lice.size, edit @rng)
  turns.take_all(edit @lice, dice, @spots, edit @water, edit @crumbs, is_night)
}

// Notes what each patch is like, for the woodlice to sense.
fn World.survey(edit self, covers: Covers) {
  claim identical(self, World { ..old self, spots: @spots })
  claim is_true_survey(@spots, @sky(), covers, @water, @crumbs)

  @crumbs.spread_scent(edit @spots)
  now = @sky()
  for patch, cover in covers {
    edit spot = @spots[patch]
    spot.dark = now.darkness(pen.middle_of(patch), fort.sheerness(cover.layers))
    spot.damp = air.damp(@water, patch)
    spot.is_wet = puddles.is_wet(@water, patch)
  }
}

// A patch tells only of the light and cloth over it, its own air and puddle, and the crumbs.
spec fn is_true_survey(
  spots: Spots,
  now: Sky,
  covers: Covers,
  supply: Water,
  food: Crumbs,
) -> Bool {
  every patch in 0..patches.count {
    spots[patch].dark == now.darkness(pen.middle_of(patch), fort.sheerness(covers[patch].layers))
      and spots[patch].damp == air.damp(supply, patch)
      and spots[patch].is_wet == puddles.is_wet(supply, patch)
      and food.accounts_for(spots[patch].scent, patch)
  }
}
