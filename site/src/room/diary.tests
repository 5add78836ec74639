import shading { vec2 }
import ./cloth { Pose }

const somewhere = vec2(1, 1)

fn gingham(id: ClothId, serial: Size, x: F32) -> Cloth {
  Cloth.new(Piece { id, serial }, :gingham, Pose { at: vec2(x, 50), angle: 0 })
}

const twins = [gingham(0, 0, 40), gingham(1, 1, 120)]

fn crowd_at(id: ClothId, x: F32) -> Census {
  crowd = Crowd { cloth: twins[id].piece(), middle: vec2(x, 50) }
  Census { under: Map(), outside: 0, crowd }
}

fn told(diary: Diary) -> List<Text> {
  diary.entries.map(entry => "{entry.headline()} {entry.story()}")
}

test "the diary tells what each move took, and starts counting afresh" {
  var diary = Diary()
  diary.observe(crowd_at(0, 40), twins, 75)
  for deed in [
    Deed.lift(somewhere),
    :let_go,
    :drip(somewhere),
    :lift(somewhere),
    :join(somewhere),
  ] {
    diary.note(deed, 100)
  }

  diary.observe(crowd_at(1, 120), twins, 145)
  diary.note(:slide(somewhere), 150)
  diary.note(:move_hand(somewhere), 160)
  diary.observe(crowd_at(1, 80), twins, 270)
  diary.observe(crowd_at(0, 40), twins, 900)
  expect told(diary) == [
    "The crowd chose cloth A. It took 1 min 15 s, with no help.",
    "The crowd moved from A to B. It took 2 lifts, 1 button and 1 drop, over 45 s.",
    "The crowd followed cloth B. It took 1 slide, over 2 min 0 s.",
    "The crowd moved from B to A. Nobody asked it to.",
  ]
}

test "a hold that outlasts an entry counts once more, but only if the hand goes on" {
  (hold, words) = each((Deed.lift(somewhere), "1 lift"), (Deed.slide(somewhere), "1 slide"))
  var diary = Diary()
  diary.note(hold, 10)
  diary.note(:move_hand(vec2(40, 50)), 20)
  diary.observe(crowd_at(0, 40), twins, 75)
  var dropped = copy diary
  for deed in [Deed.move_hand(vec2(42, 50)), :let_go, :move_hand(vec2(90, 50))] {
    dropped.note(deed, 80)
  }

  expect dropped.effort == Effort {}

  for x in 41..=60 { diary.note(:move_hand(vec2(F32(x), 50)), 40 + x) }
  expect (diary.effort.words(), diary.effort.began) == (words, some(84))
}

test "a crowd that shuffles about, or is given another cloth, hasn't moved" {
  var diary = Diary()
  for second, counted in [crowd_at(0, 40), crowd_at(0, 55), crowd_at(1, 40)] {
    diary.observe(counted, twins, second)
  }

  expect diary.entries.size == 1
}

test "a crowd has moved once it settles 28 from where it last did, even by small shuffles" {
  var diary = Diary()
  for second, x in [40, 54, 67, 68] {
    diary.observe(crowd_at(0, F32(x)), twins, second)
    expect diary.entries.size == (if x < 68 { 1 } else { 2 })
  }
}

test "the chart keeps only the latest samples" {
  var diary = Diary()
  for second in 1..=600 {
    diary.observe(Census { ..crowd_at(0, 40), outside: second }, twins, second)
  }

  expect (diary.samples.first()?.outside, diary.samples.last()?.outside) == (some(303), some(600))
}
