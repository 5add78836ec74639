import ../testing/landmarks { new_b, piece_a, piece_b }
import ./diary { Arrival }
import ./effort { Effort }

test "an entry uses a name in place of the letter, and of the words that lead up to it" {
  (cloth, arrival, words): (Piece, Arrival, Str) = each(
    (piece_b, :chose, "The crowd chose Castle."),
    (piece_b, :followed, "The crowd followed Castle."),
    (piece_b, :shuffled, "The crowd shuffled along under Castle."),
    (new_b, :followed, "The crowd followed cloth B."),
    (piece_a, :moved(piece_b, false), "The crowd moved from Castle to The Cave."),
    (new_b, :moved(piece_b, true), "The crowd moved from Castle to B."),
    (piece_a, :moved(new_b, true), "The crowd moved from the old B to The Cave."),
  )

  var names = Names()
  names.give(piece_a, "The Cave")
  names.give(piece_b, "Castle")
  expect headline(Entry { second: 1, cloth, arrival, effort: Effort {} }, names, []) == words
}
