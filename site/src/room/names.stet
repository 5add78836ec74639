// What a child calls her cloths. The woodlice know nothing of it.
import unicode
import ./cloth { Piece }
import ./fort { Fort }

// A cloth that's put away keeps its name, since an entry may still tell of it, and going back may
// return it.
pub type Names { given: Map<Piece, Text> = Map() }

pub fn Names.new() -> Names { Names {} }

pub fn Names.of(self, piece: Piece) -> Text? { @given.get(piece) }

// If she typed nothing but spaces, it takes the name away.
pub fn Names.give(edit self, piece: Piece, typed: Str) {
  name = unicode.trim(typed)
  if name.is_empty() { @given.swap_remove(piece) } else { @given[piece] = name }
}

// Going back gives out a lost scrap's serial number again, and the next one mustn't get its name.
pub fn Names.forget_undraped(edit self, fort: Fort) {
  @given.retain((piece, _) => fort.has_draped(piece))
}
