// The record of where the crowd has settled, and of what it took to make it move.
import shading { Vec2 }
import ./census { Census }
import ./chart { Chart }
import ./cloth { Cloth, Piece, Pose }
import ./deeds { Deed }
import ./effort { Counter, Effort }
import ./names { Names }

const most_entries = 50

// A crowd can only follow a cloth that has had a corner go farther than this.
const least_lead: F32 = 5

// How the crowd came to be under a cloth. The one that it moved from `is_old` if by then its letter
// had gone to another.
pub type Arrival = chose | followed | shuffled | moved(from: Piece, is_old: Bool)

// `second` is when the crowd settled under this cloth.
pub data Entry { key second: Size, cloth: Piece, arrival: Arrival, effort: Effort }

// The crowd's cloth, and the place where the last entry found the crowd. `pose` is how the cloth
// lay at that entry, or when it became the crowd's, if that was later.
data Home { cloth: Piece, pose: Pose, middle: Vec2 }

pub type Diary {
  pub readonly entries: List<Entry> = [],
  pub readonly counter: Counter = Counter(),
  pub readonly chart: Chart = Chart {},
  home: Home? = none,
}
  // So what `observe` claims holds of the whole diary.
  claim every method except [observe] { @entries == old @entries and identical(@home, old @home) }

pub fn Diary.new() -> Diary { Diary {} }

pub fn Diary.note(edit self, deed: Deed, second: Size) {
  if @counter.note(deed, second) { @chart.mark(second) }
}

pub spec fn Diary.is_emptied(self, other: Diary) -> Bool {
  identical(self, Diary { ..other, counter: @counter }) and @counter.is_emptied(other.counter)
}

// A move is judged by where the crowd lies, so swapping the cloth over it doesn't count as one. The
// new cloth becomes the crowd's once its own no longer lies where it settled.
pub fn Diary.observe(edit self, counted: Census, cloths: [Cloth], second: Size) {
  // An entry is never rewritten, and one only says "followed" or "shuffled" of the very piece that
  // the crowd had.
  claim every entry in @entries {
    (old @entries).has(entry)
      or (entry.cloth == counted.crowd?.cloth
        and (entry.arrival is :followed | :shuffled) == (old @home?.cloth == counted.crowd?.cloth))
  }

  // It says "followed" if that piece has moved, and "shuffled" if it hasn't.
  claim every entry in @entries {
    (old @entries).has(entry) or entry.arrival is :chose | :moved(_, _) or any roof in cloths {
      old @home is some(home)
        and roof.piece() == home.cloth
        and (entry.arrival == :followed) == roof.has_moved(home.pose, 5)
    }
  }

  // How it lies is noted at each entry and when it becomes the crowd's, and at no other time.
  claim if @entries != old @entries or @home?.cloth != old @home?.cloth {
    any roof in cloths {
      @home is some(home) and roof.piece() == home.cloth and identical(roof.pose, home.pose)
    }
  } else {
    identical(@home, old @home) or @entries.last()?.second == second
  }

  // The crowd's cloth only ever changes to the one that it's settled under.
  claim @home?.cloth == old @home?.cloth
    or (counted.crowd is not none and @home?.cloth == counted.crowd?.cloth)

  @chart.observe(counted, second)
  crowd = counted.crowd else return
  roof = cloths.first_where(other => other.piece() == crowd.cloth)
    else panic("the crowd is under a missing cloth")
  if edit @home is some(home) and not crowd.has_moved_from(home.middle) {
    if home.cloth == crowd.cloth { return }
    if not cloths.any(other => other.piece() == home.cloth and other.lies_over(home.middle)) {
      (home.cloth, home.pose) = (crowd.cloth, roof.pose)
    }

    return
  }

  arrival = Arrival.of(@home, roof, cloths)
  @entries.push(Entry { second, cloth: crowd.cloth, arrival, effort: @counter.restart() })
  if @entries.size > most_entries { _ = @entries.remove(0) }
  @home = Home { cloth: crowd.cloth, pose: roof.pose, middle: crowd.middle }
}

fn Arrival.of(before: Home?, now: Cloth, cloths: [Cloth]) -> Arrival {
  home = before else return :chose
  from = home.cloth
  if from == now.piece() {
    return if now.has_moved(home.pose, least_lead) { :followed } else { :shuffled }
  }

  :moved(from, cloths.any(other => other.id == from.id and other.piece() != from))
}

// ## In words

// `cloths` are those in the room as it's written.
pub fn Entry.headline(self, names: Names = Names(), cloths: [Cloth] = []) -> Text {
  // No other entry reads as if the crowd had followed.
  claim @arrival == :followed
    or result.starts_with("The crowd chose")
    or result.starts_with("The crowd shuffled")
    or result.starts_with("The crowd moved")

  name = @name_of(@cloth, names, cloths)
  roof = name else "cloth {@letter_of(@cloth)}"
  match @arrival {
    :chose => "The crowd chose {roof}."
    :followed => "The crowd followed {roof}."
    :shuffled => "The crowd shuffled along under {roof}."
    :moved(from, _) => {
      left = @name_of(from, names, cloths) else @letter_of(from)
      "The crowd moved from {left} to {name else @letter_of(@cloth)}."
    }
  }
}

fn Entry.letter_of(self, piece: Piece) -> Text {
  "{if @arrival == :moved(piece, true) { "the old " } else { "" }}{cloth.letter(piece.id)}"
}

// A name that could mean another cloth, in the room or in this entry, has its letter after it.
fn Entry.name_of(self, piece: Piece, names: Names, cloths: [Cloth]) -> Text? {
  name = try names.of(piece)
  var others = cloths.map(other => other.piece()) + [@cloth]
  if @arrival is :moved(from, _) { others.push(from) }
  is_shared =
    others.any(other => other != piece and (names.of(other) == name or @letter_of(other) == name))
  if is_shared { "{name} ({@letter_of(piece)})" } else { name }
}

pub fn Entry.story(self) -> Text {
  if @effort.began is some(began) {
    return "It took {@effort.words()}, over {minutes(@second - began)}."
  }

  if @arrival == :chose {
    "It took {minutes(@second)}, with no help."
  } else {
    "Nobody asked it to."
  }
}

pub fn minutes(seconds: Int) -> Text {
  if seconds < 60 { "{seconds} s" } else { "{seconds / 60} min {seconds % 60} s" }
}
