// What a child calls her cloths. The woodlice know nothing of it.
import unicode
import ./cloth { Piece }
import ./fort { Fort }

const most_characters = 12

// What a box holds before and after its caret, less whatever it has no room for. That comes off
// what was typed last, which is just before the caret.
pub fn fit(before: Str, after: Str) -> (Text, Text) {
  kept = unicode.first_graphemes(after, most_characters)
  (unicode.first_graphemes(before, most_characters - unicode.grapheme_count(kept)), kept)
}

// A cloth that's put away keeps its name, since an entry may still tell of it, and going back may
// return it.
pub type Names { given: Map<Piece, Text> = Map() }

pub fn Names.new() -> Names { Names {} }

pub fn Names.of(self, piece: Piece) -> Text? { @given.get(piece) }

// If she typed nothing but spaces, it takes the name away.
pub fn Names.give(edit self, piece: Piece, typed: Str) {
  claim (@of(piece) else "") == unicode.trim(typed) and @of(piece) != ""
  claim every other: Piece { other == piece or @of(other) == old @of(other) }

  name = unicode.trim(typed)
  if name.is_empty() { @given.swap_remove(piece) } else { @given[piece] = name }
}

// Going back gives out a lost scrap's serial number again, and the next one mustn't get its name.
pub fn Names.forget_undraped(edit self, fort: Fort) {
  claim every piece: Piece {
    if fort.has_draped(piece) { @of(piece) == old @of(piece) } else { @of(piece) is none }
  }

  @given.retain((piece, _) => fort.has_draped(piece))
}
