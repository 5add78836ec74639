import shading { vec2 }

const on_a = vec2(41, 50)
const on_b = vec2(119, 50)
const over_fence = vec2(200, 50)

fn Sitting.run_steps(edit self, steps: Size) {
  for _ in 0..steps { @step() }
}

fn Sitting.run_for(edit self, seconds: Size) { @run_steps(seconds * world.steps_per_second) }

fn Sitting.run_to_next_entry(edit self) {
  entries = @room.diary.entries.size
  for _ in 0..600 {
    if @room.diary.entries.size == entries { @run_for(1) }
  }
}

fn Sitting.carry_out(edit self, deeds: [Deed]) {
  for deed in deeds { expect @perform(deed) is none }
}

fn Sitting.lift_b_for(edit self, seconds: Size) {
  @carry_out([:lift(on_b)])
  @run_for(seconds)
  @carry_out([:let_go])
}

// With this seed the crowd chooses B at 63 s.
fn untouched_until(second: Size) -> Sitting {
  var sitting = Sitting(14)
  sitting.run_for(second)
  sitting
}

// The list under the nth entry, counting from 0.
fn Sitting.listed(self, nth: Size) -> List<Text> {
  listed = @tries().get(@room.diary.entries[nth].second) else return []
  List.filled_by(listed.size, k => {
    "Try {k + 1}: {listed[k].words()}{if tries.has_star(listed, k) { " *" } else { "" }}"
  })
}

test "the first deed that's counted after an entry begins a try, and the next entry ends it" {
  set_time_limit(2m)
  var sitting = untouched_until(103)
  expect sitting.perform(:join(vec2(80, 20))) == Refusal.no_overlap
  sitting.carry_out([:move_hand(on_a), :let_go])
  expect sitting.tries().is_empty()

  sitting.lift_b_for(20)
  expect sitting.listed(0) == ["Try 1: 1 lift, held 20 s. Still going."]
  sitting.run_to_next_entry()
  sitting.run_for(7)
  expect sitting.listed(0) == ["Try 1: 1 lift, held 20 s. Moved in 1 min 40 s. *"]
  expect sitting.listed(1) == []

  sitting.carry_out([:drip(on_b)])
  expect sitting.listed(0).size == 1 and sitting.listed(1) == ["Try 1: 1 drop. Still going."]
}

test "holds and shifts are added up before they're rounded, and a shift is a straight line" {
  set_time_limit(2m)
  var sitting = untouched_until(63)
  sitting.carry_out([:slide(on_a), :move_hand(vec2(41, 70)), :move_hand(vec2(43.4, 50))])
  sitting.run_steps(29)
  sitting.carry_out([:let_go])
  sitting.run_for(1)
  expect sitting.listed(0) == ["Try 1: 1 slide. Still going."]

  sitting.carry_out([:lift(on_b), :move_hand(vec2(119, 50.2))])
  sitting.step()
  words = "Try 1: 1 lift and 1 slide, held 1 s, shifted 1 body length. Still going."
  expect sitting.listed(0) == [words]
  sitting.carry_out([:let_go, :move_hand(on_a), :let_go])
  expect sitting.listed(0) == [words]
}

test "each cloth of a quilt counts as put away, and carrying it off is no shift" {
  set_time_limit(2m)
  var sitting = untouched_until(63)
  sitting.carry_out([:drape(on_a), :join(on_a), :lift(on_a), :move_hand(over_fence), :let_go])
  expect sitting.listed(0)
    == ["Try 1: 1 lift, 1 button and 1 scrap, 2 cloths put away. Still going."]
}

// A is in the air, and has been over the fence since before the first entry.
fn holding_a_at_103() -> Sitting {
  var sitting = untouched_until(60)
  sitting.carry_out([:lift(on_a), :move_hand(vec2(-4, 50))])
  sitting.run_for(43)
  expect sitting.room.diary.entries.map(entry => entry.second) == [63]
  expect sitting.tries().is_empty()
  sitting
}

test "a hold that began before a try is measured from its start" {
  set_time_limit(2m)
  var sitting = holding_a_at_103()
  sitting.carry_out([:move_hand(vec2(-4, 60))])
  sitting.run_for(2)
  expect sitting.listed(0) == ["Try 1: 1 lift, held 2 s, shifted 2 body lengths. Still going."]
  sitting.carry_out([:let_go])
  expect sitting.listed(0) == ["Try 1: 1 lift, held 2 s, 1 cloth put away. Still going."]
}

test "a hold that outlasts a try is measured up to its end" {
  set_time_limit(2m)
  var sitting = untouched_until(103)
  sitting.carry_out([:lift(on_b), :move_hand(vec2(164, 50))])
  sitting.run_to_next_entry()
  time = diary.minutes(sitting.room.diary.entries[1].second - 103)
  sitting.run_for(5)
  sitting.carry_out([:let_go])
  expect sitting.room.fort.cloths.size == 1 and sitting.listed(1) == []
  expect sitting.listed(0)
    == ["Try 1: 1 lift, held {time}, shifted 9 body lengths. Moved in {time}. *"]
}
