import ../testing/landmarks { new_b, piece_b }

test "a name loses the spaces at its ends and nothing else, and a blank one is no name" {
  (typed, kept): (Str, Text?) =
    each((" The Cave ", "The Cave"), ("\u{a0}a  <b>\u{3000}", "a  <b>"), ("", none), ("   ", none))

  var names = Names()
  names.give(piece_b, "Castle")
  names.give(piece_b, typed)
  expect names.of(piece_b) == kept
}

test "a name doesn't go with the letter" {
  var names = Names()
  names.give(piece_b, "Castle")
  expect names.of(new_b) is none
}

// A bar stands for the caret.
test "a box holds twelve characters, and has no room for what's typed after that" {
  (typed, held) = each(
    ("the 6 sixes?|", "the 6 sixes?|"),
    ("the 6 sixes?!|", "the 6 sixes?|"),
    ("the 66| sixes?", "the 6| sixes?"),
    ("Blanket and pillow| Fort", "Blanket| Fort"),
    ("|the 6 sixes?!", "|the 6 sixes?"),
    ("Cafe\u{301} Castle🏰🏰|", "Cafe\u{301} Castle🏰|"),
  )

  (before, after) = typed.cut('|')
  (head, tail) = fit(before, after else panic("there is no caret"))
  expect "{head}|{tail}" == held
}
