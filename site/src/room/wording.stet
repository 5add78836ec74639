// A diary entry in words. Its headline says what the crowd did, and its story what that took.
import ./cloth { Cloth, Piece }
import ./diary { Entry }
import ./names { Names }

// `cloths` are those in the room as it's written.
pub fn headline(entry: Entry, names: Names, cloths: [Cloth]) -> Text {
  // No other entry reads as if the crowd had followed.
  claim entry.arrival == :followed
    or result.starts_with("The crowd chose")
    or result.starts_with("The crowd shuffled")
    or result.starts_with("The crowd moved")

  name = name_of(entry, entry.cloth, names, cloths)
  roof = name else "cloth {letter_of(entry, entry.cloth)}"
  match entry.arrival {
    :chose => "The crowd chose {roof}."
    :followed => "The crowd followed {roof}."
    :shuffled => "The crowd shuffled along under {roof}."
    :moved(from, _) => {
      left = name_of(entry, from, names, cloths) else letter_of(entry, from)
      "The crowd moved from {left} to {name else letter_of(entry, entry.cloth)}."
    }
  }
}

fn letter_of(entry: Entry, piece: Piece) -> Text {
  "{if entry.arrival == :moved(piece, true) { "the old " } else { "" }}{cloth.letter(piece.id)}"
}

// A name that could mean another cloth, in the room or in this entry, has its letter after it.
fn name_of(entry: Entry, piece: Piece, names: Names, cloths: [Cloth]) -> Text? {
  name = try names.of(piece)
  var others = cloths.map(other => other.piece()) + [entry.cloth]
  if entry.arrival is :moved(from, _) { others.push(from) }
  is_shared = others.any(
    other => other != piece and (names.of(other) == name or letter_of(entry, other) == name)
  )
  if is_shared { "{name} ({letter_of(entry, piece)})" } else { name }
}

pub fn story(entry: Entry) -> Text {
  if entry.effort.began is some(began) {
    return "It took {entry.effort.words()}, over {minutes(entry.second - began)}."
  }

  if entry.arrival == :chose {
    "It took {minutes(entry.second)}, with no help."
  } else {
    "Nobody asked it to."
  }
}

pub fn minutes(seconds: Int) -> Text {
  if seconds < 60 { "{seconds} s" } else { "{seconds / 60} min {seconds % 60} s" }
}
