import random { Rng }
import shading { Vec2, vec2 }
import ./page/report { Report }
import ./room/pen
import ./room/wording
import ./rules/water { Tally }
import ./testing/entries { plain_headline }
import ./testing/landmarks { new_b, on_a, on_b, piece_a, piece_b, putting_away }

fn Sitting.run_steps(edit self, steps: Size) {
  for _ in 0..steps { @step() }
}

fn Sitting.run_for(edit self, seconds: Size) { @run_steps(seconds * world.steps_per_second) }

fn Sitting.run_to_next_entry(edit self) {
  entries = @room.diary.entries.size
  for _ in 0..600 {
    if @room.diary.entries.size == entries { @run_for(1) }
  }

  expect @room.diary.entries.size == entries + 1
}

fn Sitting.carry_out(edit self, deeds: [Deed]) {
  for deed in deeds { expect @perform(deed) is none }
}

fn Sitting.lift_b_for(edit self, seconds: Size) {
  @carry_out([:lift(on_b)])
  @run_for(seconds)
  @carry_out([:let_go])
}

// Takes a cloth by its middle, moves the hand at once, and lets go after two seconds.
fn Sitting.slide(edit self, from: Vec2, to: Vec2) {
  @carry_out([:slide(from), :move_hand(to)])
  @run_for(2)
  @carry_out([:let_go])
}

fn Sitting.run_until(edit self, second: Size) { @run_for(second - @room.whole_seconds()) }

// With this seed the crowd chooses B at 63 s.
fn untouched_until(second: Size) -> Sitting {
  var sitting = Sitting(14)
  sitting.run_for(second)
  sitting
}

// The list under the nth entry, counting from 0.
fn Sitting.listed(self, nth: Size) -> List<Text> {
  listed = @listed_entries().reversed()[nth].tries
  List.filled_by(listed.size, k => {
    "Try {k + 1}: {listed[k].words()}{if tries.has_star(listed, k) { " *" } else { "" }}"
  })
}

test "the first deed that's counted after an entry begins a try, and the next entry ends it" {
  set_time_limit(2m)
  var sitting = untouched_until(103)
  expect sitting.perform(:join(vec2(80, 20))) == Refusal.no_overlap
  sitting.carry_out([:move_hand(on_a), :let_go])
  expect sitting.tries().is_empty()

  sitting.lift_b_for(20)
  expect sitting.listed(0) == ["Try 1: 1 lift, held 20 s. Still going."]
  sitting.run_to_next_entry()
  sitting.run_for(7)
  expect sitting.listed(0) == ["Try 1: 1 lift, held 20 s. Moved in 1 min 40 s. *"]
  expect sitting.listed(1) == []

  sitting.carry_out([:drip(on_b)])
  expect sitting.listed(0).size == 1 and sitting.listed(1) == ["Try 1: 1 drop. Still going."]
}

test "an entry that the diary has dropped takes its tries with it, and so their star" {
  set_time_limit(2m)
  var sitting = untouched_until(63)
  moved = Try { effort: Effort {}, outcome: :moved(100) }
  sitting.starts.push(Start { entry: 9, room: Frozen.of(sitting.room), tries: [moved] })
  expect sitting.listed_entries().map(entry => (entry.second, entry.tries.size)) == [(63, 0)]
  expect not Report.of(sitting.room, sitting.names, sitting.listed_entries()).has_star()
}

test "holds and shifts are added up before they're rounded" {
  set_time_limit(2m)
  var sitting = untouched_until(63)
  sitting.carry_out([:slide(on_a), :move_hand(vec2(41, 70)), :move_hand(vec2(43.4, 50))])
  sitting.run_steps(29)
  sitting.carry_out([:let_go])
  sitting.run_for(1)
  expect sitting.listed(0) == ["Try 1: 1 slide. Still going."]

  // In one step the cloth goes some two fifths of the way to the hand.
  sitting.carry_out([:lift(on_b), :move_hand(vec2(119, 50.5))])
  sitting.step()
  words = "Try 1: 1 lift and 1 slide, held 1 s, shifted 1 body length. Still going."
  expect sitting.listed(0) == [words]
  sitting.carry_out([:let_go, :move_hand(on_a), :let_go])
  expect sitting.listed(0) == [words]
}

test "each cloth of a quilt counts as put away, and carrying it off is no shift" {
  set_time_limit(2m)
  var sitting = untouched_until(63)
  sitting.carry_out([Deed.drape(on_a), :join(on_a)] + putting_away(on_a))
  expect sitting.listed(0)
    == ["Try 1: 1 lift, 1 button and 1 scrap, 2 cloths put away. Still going."]
}

test "with both cloths put away, everyone is out in the open and no crowd has moved" {
  set_time_limit(2m)
  var sitting = untouched_until(103)
  sitting.carry_out(putting_away(on_a) + putting_away(on_b))
  sitting.run_until(403)
  expect sitting.counts() == [72] and sitting.told() == [chosen]
  expect sitting.listed(0) == ["Try 1: 2 lifts, 2 cloths put away. Still going."]
}

// A is in the air, and has been over the fence since before the first entry.
fn holding_a_at_103() -> Sitting {
  var sitting = untouched_until(60)
  sitting.carry_out([:lift(on_a), :move_hand(vec2(-4, 50))])
  sitting.run_for(43)
  expect sitting.room.diary.entries.map(entry => entry.second) == [63]
  expect sitting.tries().is_empty()
  sitting
}

test "a hold that began before a try is measured from its start" {
  set_time_limit(2m)
  var sitting = holding_a_at_103()
  sitting.carry_out([:move_hand(vec2(-4, 60))])
  sitting.run_for(2)
  expect sitting.listed(0) == ["Try 1: 1 lift, held 2 s, shifted 2 body lengths. Still going."]
  sitting.carry_out([:let_go])
  expect sitting.listed(0) == ["Try 1: 1 lift, held 2 s, 1 cloth put away. Still going."]
}

test "a hold that outlasts a try is measured up to its end" {
  set_time_limit(2m)
  var sitting = untouched_until(103)
  sitting.carry_out([:lift(on_b), :move_hand(vec2(164, 50))])
  sitting.run_to_next_entry()
  time = wording.minutes(sitting.room.diary.entries[1].second - 103)
  sitting.run_for(5)
  sitting.carry_out([:let_go])
  expect sitting.room.fort.cloths.size == 1 and sitting.listed(1) == []
  expect sitting.listed(0)
    == ["Try 1: 1 lift, held {time}, shifted 9 body lengths. Moved in {time}. *"]
}

// ## Shifts

test "a slide there and back is as long as its way out, and doesn't take a shorter one's star" {
  set_time_limit(2m)
  var sitting = untouched_until(103)
  sitting.slide(on_b, vec2(119, 80))
  sitting.run_to_next_entry()
  sitting.try_again()

  sitting.carry_out([:slide(on_b)])
  for (from, to, pause) in [(on_b, vec2(60, 50), 10), (vec2(60, 50), on_b, 0)] {
    for k in 1..=60 {
      sitting.carry_out([:move_hand(from.mix(to, F32(k) / 60))])
      sitting.step()
    }

    sitting.run_for(pause)
  }

  sitting.carry_out([:let_go])
  sitting.run_until(172)
  expect sitting.listed(0) == [
    "Try 1: 1 slide, held 2 s, shifted 6 body lengths. Moved in 53 s. *",
    "Try 2: 1 slide, held 12 s, shifted 12 body lengths. Moved in 1 min 9 s.",
  ]
}

test "a shift stops growing when the fence stops the cloth" {
  set_time_limit(2m)
  var sitting = untouched_until(103)
  for to in [vec2(190, 50), vec2(119, 100), vec2(119, 110)] {
    sitting.slide(on_b, to)
    sitting.try_again()
  }

  expect sitting.listed(0) == [
    "Try 1: 1 slide, held 2 s, shifted 4 body lengths. Not moved after 2 s.",
    "Try 2: 1 slide, held 2 s, shifted 6 body lengths. Not moved after 2 s.",
    "Try 3: 1 slide, held 2 s, shifted 6 body lengths. Not moved after 2 s.",
  ]
}

test "a hold's shift counts until it puts its cloth away, and an earlier hold's still does" {
  set_time_limit(2m)
  var sitting = untouched_until(103)
  sitting.slide(on_b, vec2(119, 80))
  sitting.carry_out([:lift(vec2(119, 80)), :move_hand(vec2(170, 80))])
  sitting.run_for(1)
  so_far = "Try 1: 1 lift and 1 slide, held 3 s"
  expect sitting.listed(0) == ["{so_far}, shifted 16 body lengths. Still going."]
  sitting.carry_out([:let_go])
  expect sitting.listed(0) == ["{so_far}, shifted 6 body lengths, 1 cloth put away. Still going."]
}

test "a quilt is shifted once, and snipping its button off counts as another button" {
  set_time_limit(2m)
  var sitting = untouched_until(103)
  sitting.carry_out([:drape(on_a)])
  sitting.run_for(1)
  sitting.carry_out([:join(on_a)])
  sitting.slide(on_a, vec2(41, 70))
  measures = "held 2 s, shifted 4 body lengths. Still going."
  expect sitting.listed(0) == ["Try 1: 1 slide, 1 button and 1 scrap, {measures}"]
  sitting.carry_out([:join(vec2(41, 70))])
  expect sitting.room.fort.buttons.is_empty()
  expect sitting.listed(0) == ["Try 1: 1 slide, 2 buttons and 1 scrap, {measures}"]
}

// An onlooker's record of one hold: every place where the spot that she's holding has been.
data Trail { places: List<Vec2>, is_put_away: Bool = false }

fn Trail.shift(self) -> F32 {
  var farthest: F32 = 0
  for place in @places { farthest = max(farthest, (place - @places[0]).length()) }
  if @is_put_away { 0 } else { farthest }
}

fn Sitting.pinched(self) -> Vec2? {
  stitch = (try @room.fort.grip).stitch
  (try @room.fort.find(stitch.cloth)).pose.to_floor(stitch.on_cloth)
}

fn draw_handling(edit rng: Rng, room: World) -> Deed {
  anywhere = pen.random_place(edit rng, -20)
  on_cloth = (rng.choice(room.fort.cloths)?.pose.at else on_a) + (anywhere - pen.center) * 0.15
  match rng.below(12) {
    0 | 1 => :slide(on_cloth)
    2 => :lift(on_cloth)
    3 => :let_go
    4 => :drape(on_cloth)
    5 => :join(on_cloth)
    else => :move_hand(anywhere)
  }
}

// The first hold began before the try, and its cloth is still on its way as the try begins.
test "a try's shift is how far its cloths went, and only putting one away lessens it" (seed: Int) {
  set_time_limit(4m)
  var rng = random.new(seed), sitting = untouched_until(62)
  sitting.carry_out([:lift(on_a)])
  sitting.run_steps(59)
  sitting.carry_out([:move_hand(vec2(41, 10))])
  sitting.run_steps(2)
  sitting.carry_out([:crumb(on_a)])
  var trails: List<Trail> = [Trail { places: [sitting.pinched() else panic("nothing is held")] }]
  var shown = 0
  for _ in 0..60 {
    (deed, cloths) = (draw_handling(edit rng, sitting.room), sitting.room.fort.cloths.size)
    if sitting.perform(deed) is none and deed is :lift(_) | :slide(_) {
      trails.push(Trail { places: [sitting.pinched() else panic("nothing is held")] })
    }

    edit trail = trails[trails.size - 1]
    is_put_away = sitting.room.fort.cloths.size < cloths
    if is_put_away { trail.is_put_away = true }
    for _ in 0..rng.below(12) {
      sitting.step()
      if sitting.pinched() is some(place) { trail.places.push(place) }
    }

    before = replace(edit shown, sitting.tries()[63][0].lengths_shifted)
    expect (F32(shown) - trails.sum(held => held.shift()) / 5).abs() < 0.501
    expect shown >= before or is_put_away
  }
}

// ## A crowd that lies across two cloths

test "a crowd that gathers under two cloths has moved as soon as it has settled there" {
  set_time_limit(2m)
  var sitting = untouched_until(103)
  sitting.slide(on_a, vec2(80, 5))
  sitting.slide(on_b, vec2(95, 45))
  sitting.run_until(220)
  expect sitting.told()
    == [chosen, "169: The crowd shuffled along under cloth A. It took 2 slides, over 1 min 6 s."]
  expect sitting.listed(0)
    == ["Try 1: 2 slides, held 4 s, shifted 15 body lengths. Moved in 1 min 6 s. *"]
}

test "a heap that creeps along under two cloths has moved once all of it has gone far enough" {
  set_time_limit(4m)
  var sitting = untouched_until(103)
  sitting.slide(on_a, vec2(110, 55))
  sitting.slide(on_b, vec2(80, 55))
  sitting.run_until(230)
  expect sitting.room.diary.entries.size == 1
  sitting.run_until(980)
  expect sitting.room.diary.entries.size == 2
}

// ## Going back

fn Sitting.told(self) -> List<Text> {
  @listed_entries().reversed().map(entry => "{entry.second}: {entry.headline} {entry.story}")
}

fn Sitting.headline_at(self, second: Size) -> Text { @logbook.by_second[second].headline }

// How many are under each cloth, and then out in the open.
fn Sitting.counts(self) -> List<Size> {
  counted = @room.census()
  @room.fort.cloths.sorted_by(cloth => cloth.id).map(cloth => counted.lodgers(cloth.piece()))
    + [counted.outside]
}

fn Sitting.dropper_and_supply(self) -> (Int, Int) {
  (@room.dropper.drops_left, @room.water.tally().supplied)
}

// The dice can't be compared, but a crumb's shape shows their next roll.
fn are_alike(take one: World, take other: World) -> Bool {
  expect one.perform(:crumb(on_a)) is none and other.perform(:crumb(on_a)) is none
  (one.seconds(), one.lice, one.fort, one.water, one.crumbs, one.dropper, one.diary)
    == (
      other.seconds(),
      other.lice,
      other.fort,
      other.water,
      other.crumbs,
      other.dropper,
      other.diary,
    )
}

const chosen = "63: The crowd chose cloth B. It took 1 min 3 s, with no help."

test "ten tries on the same crowd" {
  set_time_limit(4m)
  var sitting = untouched_until(103)
  start = copy sitting.room
  expect sitting.latest_start() is none

  // A lift that's too short.
  sitting.lift_b_for(15)
  sitting.run_for(285)
  expect sitting.listed(0) == ["Try 1: 1 lift, held 15 s. Still going."]
  sitting.try_again()
  sitting.run_for(10)
  expect sitting.perform(:join(vec2(80, 20))) == Refusal.no_overlap
  sitting.try_again()
  expect sitting.listed(0) == ["Try 1: 1 lift, held 15 s. Not moved after 5 min 0 s."]
  expect sitting.ready_for() == 2 and are_alike(sitting.room, start)
  expect sitting.room.sky().hour() == :afternoon and sitting.counts() == [1, 58, 13]
  expect sitting.room.water.tally()
    == Tally { bodies: 2903, cloth: 49, air: 1073, puddles: 3128, supplied: 7153 }

  // Longer ones.
  sitting.lift_b_for(30)
  sitting.run_to_next_entry()
  expect sitting.told()
    == [chosen, "239: The crowd moved from B to A. It took 1 lift, over 2 min 16 s."]
  expect sitting.listed(0)[1] == "Try 2: 1 lift, held 30 s. Moved in 2 min 16 s. *"
  for _ in 0..2 {
    sitting.try_again()
    expect sitting.told() == [chosen]
    sitting.lift_b_for(20)
    sitting.run_to_next_entry()
  }

  // Other ways.
  sitting.try_again()
  sitting.carry_out(putting_away(on_b))
  sitting.run_to_next_entry()
  sitting.try_again()
  sitting.slide(on_b, vec2(119, 80))
  sitting.run_to_next_entry()
  expect plain_headline(sitting.room.diary.entries[1]) == "The crowd followed cloth B."
  sitting.try_again()
  sitting.carry_out([:drip(on_a), :drip(on_a), :drip(on_a)])
  sitting.run_to_next_entry()
  expect sitting.dropper_and_supply() == (21, 7903)

  // Just watching.
  sitting.try_again()
  expect sitting.dropper_and_supply() == (24, 7153)
  sitting.just_watch()
  sitting.run_for(120)
  expect sitting.room.sky().hour() == :evening and sitting.counts() == [0, 59, 13]
  expect are_alike(sitting.room, untouched_until(223).room)
  sitting.try_again()

  // A second entry, with a start of its own.
  sitting.lift_b_for(20)
  sitting.run_for(87)
  sitting.carry_out([:drip(on_a)])
  expect sitting.listed(1) == ["Try 1: 1 drop. Still going."]
  sitting.run_for(5)
  sitting.try_again()
  expect sitting.room.seconds() == 210 and sitting.ready_for() == 2
  expect sitting.room.diary.entries.map(entry => entry.second) == [63, 203]
  expect sitting.listed(1) == ["Try 1: 1 drop. Not moved after 5 s."]

  sitting.go_back(63)
  expect are_alike(sitting.room, start) and sitting.ready_for() == 10 and sitting.tries().size == 1
  expect sitting.listed(0) == [
    "Try 1: 1 lift, held 15 s. Not moved after 5 min 0 s.",
    "Try 2: 1 lift, held 30 s. Moved in 2 min 16 s.",
    "Try 3: 1 lift, held 20 s. Moved in 1 min 40 s. *",
    "Try 4: 1 lift, held 20 s. Moved in 1 min 40 s.",
    "Try 5: 1 lift, 1 cloth put away. Moved in 2 min 7 s.",
    "Try 6: 1 slide, held 2 s, shifted 6 body lengths. Moved in 53 s. *",
    "Try 7: 3 drops. Moved in 8 min 7 s. *",
    "Try 8: nothing. Not moved after 2 min 0 s.",
    "Try 9: 1 lift, held 20 s. Moved in 1 min 40 s.",
  ]
}

test "going back brings back a cloth that was put away, and the same scrap from the basket" {
  set_time_limit(2m)
  var sitting = untouched_until(103)
  for _ in 0..2 {
    sitting.carry_out(putting_away(on_b) + [Deed.drape(vec2(80, 75))])
    sitting.run_to_next_entry()
    expect sitting.room.fort.find(1)?.pattern == :dots
    expect sitting.told() == [
      chosen,
      "133: The crowd moved from the old B to B. It took 1 lift and 1 scrap, over 30 s.",
    ]
    sitting.try_again()
    expect sitting.room.fort.find(1)?.pattern == :gingham
  }
}

test "a cloth that was over the fence at the start comes down inside the pen" {
  set_time_limit(2m)
  var sitting = holding_a_at_103()
  sitting.carry_out([:move_hand(vec2(-4, 60))])
  sitting.run_for(2)
  sitting.carry_out([:let_go])
  sitting.try_again()

  // The hand is empty, so these are no deeds.
  sitting.carry_out([:move_hand(vec2(-4, 70)), :let_go])
  expect sitting.ready_for() == 2
  sitting.just_watch()
  sitting.run_for(2)
  expect sitting.room.fort.cloths.size == 2
  expect sitting.room.fort.cloths.all(cloth => cloth.is_down() and cloth.pose.at.x > 15)
  expect sitting.listed(0)[1] == "Try 2: nothing. Still going."
}

test "a try's time runs from the start in whole seconds, and an entry's from the first deed" {
  set_time_limit(2m)
  var sitting = untouched_until(100)
  sitting.run_steps(59)
  sitting.carry_out([:crumb(on_a)])
  sitting.step()
  sitting.try_again()
  sitting.just_watch()
  sitting.run_steps(121)
  sitting.lift_b_for(20)
  sitting.run_to_next_entry()
  expect wording.story(sitting.room.diary.entries[1]) == "It took 1 lift, over 1 min 40 s."
  expect sitting.listed(0)
    == ["Try 1: 1 crumb. Not moved after 1 s.", "Try 2: 1 lift, held 20 s. Moved in 1 min 43 s. *"]
}

test "a scrap that's refused while the room stands still uses up no luck" {
  set_time_limit(2m)
  var sitting = untouched_until(62)
  for _ in 0..6 { sitting.carry_out([:drape(vec2(20, 20))]) }
  sitting.run_to_next_entry()
  sitting.carry_out([:drip(on_a)])
  sitting.try_again()
  start = copy sitting.room
  expect sitting.perform(:drape(on_a)) == Refusal.out_of_cloth
  expect are_alike(sitting.room, start) and sitting.ready_for() == 2
}

// ## Naming

// The name of each cloth on the floor, by its letter.
fn Sitting.named(self) -> List<Text> {
  @room.fort.cloths.sorted_by(cloth => cloth.id).map(cloth => @names.of(cloth.piece()) else "-")
}

test "the diary speaks of Castle and The Cave, and names stay when she goes back" {
  set_time_limit(2m)
  var sitting = untouched_until(30)
  sitting.name_cloth(piece_b, "Castle")
  sitting.run_for(73)
  chose_castle = "63: The crowd chose Castle. It took 1 min 3 s, with no help."
  expect sitting.told() == [chose_castle] and sitting.counts() == [1, 58, 13]

  sitting.name_cloth(piece_a, " The Cave ")
  expect sitting.latest_start() is none and are_alike(sitting.room, untouched_until(103).room)
  sitting.lift_b_for(20)
  sitting.run_to_next_entry()
  expect sitting.told()[1]
    == "203: The crowd moved from Castle to The Cave. It took 1 lift, over 1 min 40 s."
  expect sitting.listed(0) == ["Try 1: 1 lift, held 20 s. Moved in 1 min 40 s. *"]

  sitting.try_again()
  expect sitting.named() == ["The Cave", "Castle"]
  sitting.name_cloth(piece_a, "")
  expect sitting.ready_for() == 2
  sitting.carry_out(putting_away(on_b))
  sitting.run_to_next_entry()
  expect sitting.told()
    == [chose_castle, "230: The crowd moved from Castle to A. It took 1 lift, over 2 min 7 s."]
  sitting.try_again()
  expect sitting.named() == ["-", "Castle"]
}

test "a name that's given during a try outlasts it, and is in no earlier entry" {
  set_time_limit(2m)
  var sitting = untouched_until(103)
  for name in ["Den", "Castle"] {
    sitting.slide(on_b, vec2(119, 80))
    sitting.run_for(15)
    sitting.name_cloth(piece_b, name)
    sitting.run_to_next_entry()
    expect sitting.told() == [chosen, "156: The crowd followed {name}. It took 1 slide, over 53 s."]
    sitting.try_again()
    expect sitting.room.seconds() == 103 and sitting.named() == ["-", name]
    expect sitting.told() == [chosen]
  }
}

test "a scrap has no name, though it has a named cloth's letter or one from a try that was left" {
  set_time_limit(2m)
  var sitting = untouched_until(103)
  sitting.name_cloth(piece_b, "Castle")
  for _ in 0..2 {
    sitting.carry_out(putting_away(on_b) + [Deed.drape(vec2(80, 75))])
    expect sitting.named() == ["-", "-"]
    sitting.run_to_next_entry()
    expect sitting.headline_at(133) == "The crowd moved from Castle to B."
    sitting.name_cloth(new_b, "Tent")
    expect sitting.named() == ["-", "Tent"]
    sitting.try_again()
    sitting.name_cloth(new_b, "Too late")
    expect sitting.named() == ["-", "Castle"]
  }
}

test "a crowd that moves from one Castle to another says which is which" {
  set_time_limit(2m)
  var sitting = untouched_until(103)
  sitting.name_cloth(piece_b, "Castle")
  sitting.carry_out(putting_away(on_b) + [Deed.drape(vec2(80, 75))])
  sitting.name_cloth(new_b, "Castle")
  sitting.run_to_next_entry()
  expect sitting.headline_at(133) == "The crowd moved from Castle (the old B) to Castle (B)."
}

test "a name has its letter after it if the other twin has that name, or has it for a letter" {
  set_time_limit(2m)
  (name_of_a, name_of_b, headline) = each(
    ("Den", "Den", "The crowd moved from Den (B) to Den (A)."),
    ("", "A", "The crowd moved from A (B) to A."),
    ("The Cave", "Castle", "The crowd moved from Castle to The Cave."),
  )

  var sitting = untouched_until(103)
  sitting.name_cloth(piece_a, name_of_a)
  sitting.name_cloth(piece_b, name_of_b)
  sitting.lift_b_for(20)
  sitting.run_to_next_entry()
  expect sitting.headline_at(203) == headline
}

test "a cloth that isn't in an entry counts if it's in the room, and not once it's put away" {
  set_time_limit(2m)
  var sitting = untouched_until(30)
  for piece in [piece_a, piece_b] { sitting.name_cloth(piece, "Den") }
  var alone = copy sitting
  sitting.run_to_next_entry()
  expect sitting.headline_at(63) == "The crowd chose Den (B)."

  alone.carry_out(putting_away(on_a))
  alone.run_to_next_entry()
  expect alone.listed_entries().map(entry => entry.headline) == ["The crowd chose Den."]
}

// Names that can be mistaken for one another or for a letter, some that can't, and none.
const tricky_names: List<Text> = ["", "Den", "den", "A", "B", "C", "the old B"]

test "whatever the cloths are named, a reader can tell which an entry means" {
  set_time_limit(2m)
  var start = untouched_until(103)
  start.carry_out(putting_away(on_b) + [Deed.drape(vec2(80, 75))])
  start.run_steps(30 * world.steps_per_second - 1)
  (pieces, letters) = ([piece_b, new_b, piece_a], ["the old B", "B", "A"])
  count = tricky_names.size
  for choice in 0..count * count * count {
    given =
      [choice % count, choice / count % count, choice / count / count].map(k => tricky_names[k])
    var sitting = copy start
    for k, piece in pieces { sitting.name_cloth(piece, given[k]) }
    sitting.step()
    said = sitting.headline_at(133).replace("The crowd moved from ", "").replace(".", "")
    [from, to] = said.split_text(" to ").list() else panic("{said} isn't a move")
    expect from != to

    // A name stands alone just when it could mean no other cloth.
    for k, words in [from, to] {
      meanings = [0, 1, 2].count(other => {
        other == k or given[other] == given[k] or letters[other] == given[k]
      })

      expect words == match (given[k], meanings) {
        ("", _) => "{letters[k]}"
        (name, 1) => "{name}"
        (name, _) => "{name} ({letters[k]})"
      }
    }
  }
}

// ## Against a room that only ever went forward

type Event = deed(Deed) | steps(Size) | empty_hand

// An entry's start is a place in the story, and no room is kept for it.
data Bookmark { entry: Size, events: Size, tries: Int = 1 }

// `story` has only what led to the room as it is now, so a try that was left isn't in it. Nor
// is any naming. `names` has one for each serial number, which is blank for none, and `headlines`
// one for each entry.
data Storyteller {
  first: World,
  room: World,
  story: List<Event> = [],
  bookmarks: List<Bookmark> = [],
  is_still: Bool = false,
  names: List<Text> = ["", ""],
  headlines: List<Text> = [],
}

fn Storyteller.tell(edit self, event: Event) {
  @story.push(event)
  match event {
    :deed(deed) => _ = @room.perform(deed)
    :steps(count) => for _ in 0..count { @room.step() }
    :empty_hand => @room.empty_hand()
  }
}

fn Storyteller.retell(edit self, events: Size) {
  kept = replace(edit @story, [])
  @room = @first
  for event in kept[..events] { @tell(event) }
}

fn Storyteller.go_on(edit self) {
  if @is_still { @bookmarks[@bookmarks.size - 1].tries += 1 }
  @is_still = false
}

fn Storyteller.attempt(edit self, deed: Deed) {
  (events, effort) = (@story.size, copy @room.diary.counter.effort)
  @tell(:deed(deed))
  if @room.diary.counter.effort.scraps > effort.scraps {
    @names.truncate(@room.fort.cloths[@room.fort.cloths.size - 1].serial)
    @names.push("")
  }

  if @room.diary.counter.effort == effort {
    if @is_still { @retell(events) }
    return
  }

  entry = @room.diary.entries[@room.diary.entries.size - 1].second
  if @bookmarks.all(mark => mark.entry != entry) { @bookmarks.push(Bookmark { entry, events }) }
  @go_on()
}

fn Storyteller.go_back(edit self, mark: Bookmark) {
  @bookmarks.retain(other => other.entry <= mark.entry)
  @retell(mark.events)
  @tell(:empty_hand)
  @is_still = true
}

// `letters` has one for each cloth in the room or the entry, by its serial number.
fn Storyteller.called(self, serial: Size, letters: Map<Size, Text>) -> Text {
  name = @names[serial]
  if name == "" { return letters[serial] }
  for other, letter in letters {
    if other != serial and (@names[other] == name or letter == name) {
      return "{name} ({letters[serial]})"
    }
  }

  name
}

// Writes the names into the words that each new entry would have without them.
fn Storyteller.write_headlines(edit self) {
  entries = @room.diary.entries
  @headlines.truncate(min(entries.size, @headlines.size))
  for entry in entries[@headlines.size..] {
    var words = plain_headline(entry)
    var letters = Map.of(@room.fort.cloths, other => (other.serial, cloth.letter(other.id)))
    to = cloth.letter(entry.cloth.id)
    if entry.arrival is :moved(from, _) {
      plain = words.replace("The crowd moved from ", "").replace(" to {to}.", "")
      letters[from.serial] = plain
      words = "The crowd moved from {@called(from.serial, letters)} to {to}."
    }

    if @names[entry.cloth.serial] != "" {
      name = @called(entry.cloth.serial, letters)
      words = words.replace("to {to}.", "to {name}.").replace("cloth {to}.", "{name}.")
    }

    @headlines.push(words)
  }
}

// Swapping the crowd's cloth for one across the pen soon makes an entry, so that comes up most.
fn draw_deeds(edit rng: Rng, room: World) -> List<Deed> {
  anywhere = pen.random_place(edit rng, -8)
  on_crowd = room.census().crowd?.middle else on_b
  match rng.below(10) {
    0..=3 => putting_away(on_crowd) + [Deed.drape(pen.size - on_crowd)]
    4 => [:lift(on_crowd), :move_hand(anywhere)]
    5 => [:slide(anywhere), :move_hand(on_a)]
    6 => [:move_hand(anywhere)]
    7 => [:let_go]
    8 => [:join(anywhere), :crumb(anywhere)]
    else => [:drip(anywhere)]
  }
}

test "however often she goes back, the room is the one that the deeds she kept would give" {
  set_time_limit(4m)
  seed = each(1..=8)
  var rng = random.new(seed), whim = random.new(-seed), sitting = untouched_until(63)
  var teller = Storyteller { first: sitting.room, room: sitting.room }
  teller.write_headlines()
  for turn in 0..40 {
    for piece in sitting.room.fort.cloths.map(cloth => cloth.piece()) {
      if not whim.chance(0.3) { continue }
      name = match whim.below(10) {
        0 | 1 => ""
        2 | 3 | 4 => "Den {turn}-{piece.serial}"
        5 | 6 => cloth.letter(whim.below(2))
        else => "Den"
      }

      sitting.name_cloth(piece, name)
      teller.names[piece.serial] = name
    }

    match rng.below(8) {
      0 if not teller.bookmarks.is_empty() => {
        mark = copy teller.bookmarks[rng.below(teller.bookmarks.size)]
        sitting.go_back(mark.entry)
        teller.go_back(mark)
      }
      1 => {
        sitting.just_watch()
        teller.go_on()
      }
      2 | 3 | 4 => {
        steps = rng.below(70 * world.steps_per_second)
        sitting.run_steps(steps)
        if not teller.is_still { teller.tell(:steps(steps)) }
      }
      else => for deed in draw_deeds(edit rng, sitting.room) {
        _ = sitting.perform(deed)
        teller.attempt(deed)
      }
    }

    expect are_alike(sitting.room, teller.room)
    expect (sitting.ready_for() is not none) == teller.is_still
    expect sitting.tries().map((entry, listed) => (entry, listed.size))
      == teller.bookmarks.map(mark => (mark.entry, mark.tries))

    teller.write_headlines()
    expect sitting.listed_entries().reversed().map(entry => entry.headline) == teller.headlines
    for cloth in sitting.room.fort.cloths {
      expect (sitting.names.of(cloth.piece()) else "") == teller.names[cloth.serial]
    }
  }
}
