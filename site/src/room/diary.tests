import shading { vec2 }
import ../testing/entries { told }
import ./crowd { Crowd }
import ../rules/water { ClothId }

const somewhere = vec2(1, 1)

fn gingham(id: ClothId, serial: Size, x: F32) -> Cloth {
  Cloth.new(Piece { id, serial }, :gingham, Pose { at: vec2(x, 50), angle: 0 })
}

const twins = [gingham(0, 0, 40), gingham(1, 1, 120)]

fn crowd_at(id: ClothId, x: F32) -> Census {
  crowd = Crowd { cloth: twins[id].piece(), middle: vec2(x, 50) }
  Census { under: Map(), outside: 0, crowd }
}

test "the diary tells what each move took, and starts counting afresh" {
  var diary = Diary()
  diary.observe(crowd_at(0, 40), twins, 75)
  for deed in [
    Deed.lift(somewhere),
    :let_go,
    :drip(somewhere),
    :lift(somewhere),
    :join(somewhere),
  ] {
    diary.note(deed, 100)
  }

  diary.observe(crowd_at(1, 120), twins, 145)
  diary.note(:slide(somewhere), 150)
  diary.note(:move_hand(somewhere), 160)
  diary.observe(crowd_at(1, 80), [twins[0], gingham(1, 1, 80)], 270)
  diary.observe(crowd_at(0, 40), twins, 900)
  expect told(diary) == [
    "The crowd chose cloth A. It took 1 min 15 s, with no help.",
    "The crowd moved from A to B. It took 2 lifts, 1 button and 1 drop, over 45 s.",
    "The crowd followed cloth B. It took 1 slide, over 2 min 0 s.",
    "The crowd moved from B to A. Nobody asked it to.",
  ]
}

test "a hold that outlasts an entry counts once more, but only if the hand goes on" {
  (hold, words) = each((Deed.lift(somewhere), "1 lift"), (Deed.slide(somewhere), "1 slide"))
  var diary = Diary()
  diary.note(hold, 10)
  diary.note(:move_hand(vec2(40, 50)), 20)
  diary.observe(crowd_at(0, 40), twins, 75)
  var dropped = copy diary
  for deed in [Deed.move_hand(vec2(42, 50)), :let_go, :move_hand(vec2(90, 50))] {
    dropped.note(deed, 80)
  }

  expect dropped.counter.effort == Effort {}

  for x in 41..=60 { diary.note(:move_hand(vec2(F32(x), 50)), 40 + x) }
  expect (diary.counter.effort.words(), diary.counter.effort.began) == (words, some(84))
}

test "a crowd that shuffles about, or is given another cloth, hasn't moved" {
  var diary = Diary()
  for second, counted in [crowd_at(0, 40), crowd_at(0, 55), crowd_at(1, 40)] {
    diary.observe(counted, twins, second)
  }

  expect diary.entries.size == 1
}

test "a crowd has moved once it settles 28 from where it last did, even by small shuffles" {
  var diary = Diary()
  for second, x in [40, 54, 67, 68] {
    diary.observe(crowd_at(0, F32(x)), twins, second)
    expect diary.entries.size == (if x < 68 { 1 } else { 2 })
  }
}

// The twins, with A moved from where it was draped.
fn with_a_moved(shift: F32, turn: F32 = 0) -> List<Cloth> {
  [Cloth { ..twins[0], pose: Pose { at: vec2(40 + shift, 50), angle: turn } }, twins[1]]
}

// A corner is 29.7 from the middle, so a turn of 0.169 takes it five units. After a quarter turn
// the square covers the same floor, but each corner is somewhere else.
test "a cloth has been followed only if a corner has gone more than five units" {
  (shift, turn, arrival): (F32, F32, Arrival) = each(
    (0, 0, :shuffled),
    (5, 0, :shuffled),
    (5.1, 0, :followed),
    (-5.1, 0, :followed),
    (0, 0.16, :shuffled),
    (0, 0.18, :followed),
    (3, 0.1, :followed),
    (0, 1.5708, :followed),
  )

  var diary = Diary()
  diary.observe(crowd_at(0, 25), twins, 1)
  diary.observe(crowd_at(0, 55), with_a_moved(shift, turn: turn), 2)
  expect diary.entries[1].arrival == arrival
}

test "a cloth's move is measured from the last entry, however it got to where it is" {
  var diary = Diary()
  diary.observe(crowd_at(0, 25), twins, 1)

  // It goes and comes back.
  diary.observe(crowd_at(0, 45), with_a_moved(20), 2)
  diary.observe(crowd_at(0, 55), twins, 3)

  // It leaves the place where the crowd settled, and then waits for them.
  diary.observe(crowd_at(0, 70), with_a_moved(45), 4)
  diary.observe(crowd_at(0, 100), with_a_moved(45), 5)
  diary.observe(crowd_at(0, 70), with_a_moved(45), 6)
  expect diary.entries.map(entry => entry.arrival) == [:chose, :shuffled, :followed, :shuffled]
}

test "the move that made a cloth the crowd's isn't one that they followed" {
  var diary = Diary()
  diary.observe(crowd_at(1, 105), twins, 1)
  a_alone = with_a_moved(80)[..1]
  diary.observe(crowd_at(0, 105), a_alone, 2)
  diary.observe(crowd_at(0, 135), a_alone, 3)
  expect told(diary)[1..] == ["The crowd shuffled along under cloth A. Nobody asked it to."]
}

test "the diary keeps only its latest 50 entries" {
  var diary = Diary()
  for second in 1..=51 {
    diary.observe(if second % 2 == 1 { crowd_at(1, 120) } else { crowd_at(0, 40) }, twins, second)
  }

  expect diary.entries.map(entry => entry.second) == List.filled_by(50, k => k + 2)
}

test "the chart keeps only the latest samples" {
  var diary = Diary()
  for second in 1..=600 {
    diary.observe(Census { ..crowd_at(0, 40), outside: second }, twins, second)
  }

  expect (diary.chart.samples.first()?.outside, diary.chart.samples.last()?.outside)
    == (some(303), some(600))
}

test "a second in which a deed was counted has one mark, until it scrolls off the chart" {
  var diary = Diary()
  deeds = [
    (1, Deed.drip(somewhere)),
    (3, :lift(somewhere)),
    (3, :crumb(somewhere)),
    (5, :move_hand(vec2(50, 50))),
    (7, :let_go),
    (9, :join(somewhere)),
  ]

  for (second, deed) in deeds { diary.note(deed, second) }
  for second in 1..=306 {
    diary.observe(Census { under: Map(), outside: 0, crowd: none }, twins, second)
    (from, marks): (Size, List<Size>) = match second {
      0..=302 => (0, [1, 3, 9])
      303..=305 => (3, [3, 9])
      else => (6, [9])
    }

    expect (diary.chart.from, diary.chart.marks) == (from, marks)
  }
}
