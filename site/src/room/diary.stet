// The record of where the crowd has settled, and of what it took to make it move.
import shading { Vec2 }
import ../rules/water { ClothId }
import ./census { Census, Crowd }
import ./cloth { Cloth, Piece }
import ./deeds { Deed }

// The chart has a sample every few seconds, for the last five minutes.
const sample_seconds = 3
pub const most_samples = 100
const most_entries = 50

// What has been done since the crowd last settled. `began` is the second of the first deed.
pub data Effort {
  began: Size? = none,
  lifts: Size = 0,
  slides: Size = 0,
  buttons: Size = 0,
  scraps: Size = 0,
  crumbs: Size = 0,
  drops: Size = 0,
}

// How the crowd came to be under a cloth. The one that it moved from `is_old` if by then its letter
// had gone to another.
pub type Arrival = chose | followed | moved(from: ClothId, is_old: Bool)

// `second` is when the crowd settled under this cloth.
pub data Entry { key second: Size, cloth: ClothId, arrival: Arrival, effort: Effort }

// A lift or a slide that's still going on. An entry leaves it uncounted, and `hand` then stays put
// until the hand has moved on from there, which counts it again.
data Hold { is_lifting: Bool, hand: Vec2, is_counted: Bool = true }

pub type Diary {
  pub readonly samples: List<Census> = [],
  pub readonly entries: List<Entry> = [],
  pub readonly effort: Effort = Effort {},
  // The crowd's cloth, and the place where the last entry found the crowd.
  home: Crowd? = none,
  hold: Hold? = none,
}
  // So what `observe` claims holds of the whole diary.
  claim every method except [observe] {
    @entries == old @entries and @home?.cloth == old @home?.cloth
  }

pub fn Diary.new() -> Diary { Diary {} }

pub fn Diary.note(edit self, deed: Deed, second: Size) {
  match deed {
    :lift(at) => @count_hold(true, at)
    :slide(at) => @count_hold(false, at)
    :join(_) => @effort.buttons += 1
    :drape(_) => @effort.scraps += 1
    :crumb(_) => @effort.crumbs += 1
    :drip(_) => @effort.drops += 1
    :move_hand(to) => {
      hold = @hold else return
      if hold.is_counted {
        @hold = Hold { ..hold, hand: to }
        return
      }

      if not deeds.is_a_move(hold.hand, to) { return }
      @count_hold(hold.is_lifting, to)
    }
    :let_go => {
      @hold = none
      return
    }
  }

  @effort.began = @effort.began else second
}

fn Diary.count_hold(edit self, is_lifting: Bool, hand: Vec2) {
  @hold = Hold { is_lifting, hand }
  if is_lifting { @effort.lifts += 1 } else { @effort.slides += 1 }
}

// A move is judged by where the crowd lies, so swapping the cloth over it doesn't count as one. The
// new cloth becomes the crowd's once its own no longer lies where it settled.
pub fn Diary.observe(edit self, counted: Census, cloths: [Cloth], second: Size) {
  // An entry is never rewritten, and one only says "followed" of the very piece that the crowd had.
  claim every entry in @entries {
    (old @entries).has(entry)
      or (entry.cloth == counted.crowd?.cloth.id
        and (entry.arrival == :followed) == (old @home?.cloth == counted.crowd?.cloth))
  }

  // The crowd's cloth only ever changes to the one that it's settled under.
  claim @home?.cloth == old @home?.cloth
    or (counted.crowd is not none and @home?.cloth == counted.crowd?.cloth)

  if second % sample_seconds == 0 { @samples.push(counted) }
  if @samples.size > most_samples { _ = @samples.remove(0) }

  crowd = counted.crowd else return
  if edit @home is some(home) and (crowd.middle - home.middle).length() < census.crowd_radius {
    if not cloths.any(other => other.piece() == home.cloth and other.lies_over(home.middle)) {
      home.cloth = crowd.cloth
    }

    return
  }

  arrival = Arrival.of(@home?.cloth, crowd.cloth, cloths)
  @entries.push(Entry { second, cloth: crowd.cloth.id, arrival, effort: @effort })
  if @entries.size > most_entries { _ = @entries.remove(0) }
  (@home, @effort) = (crowd, Effort {})
  if edit @hold is some(hold) { hold.is_counted = false }
}

fn Arrival.of(before: Piece?, now: Piece, cloths: [Cloth]) -> Arrival {
  from = before else return :chose
  if from == now { return :followed }
  :moved(from.id, cloths.any(other => other.id == from.id and other.piece() != from))
}

// ## In words

pub fn Entry.headline(self) -> Text {
  // No other entry reads as if the crowd had followed.
  claim @arrival == :followed
    or result.starts_with("The crowd chose")
    or result.starts_with("The crowd moved")

  to = cloth.letter(@cloth)
  match @arrival {
    :chose => "The crowd chose cloth {to}."
    :followed => "The crowd followed cloth {to}."
    :moved(from, false) => "The crowd moved from {cloth.letter(from)} to {to}."
    :moved(from, true) => "The crowd moved from the old {cloth.letter(from)} to {to}."
  }
}

pub fn Entry.story(self) -> Text {
  if @effort.began is some(began) {
    return "It took {@effort.words()}, over {minutes(@second - began)}."
  }

  if @arrival == :chose {
    "It took {minutes(@second)}, with no help."
  } else {
    "Nobody asked it to."
  }
}

// Such as "2 lifts, 1 slide and 3 drops".
pub fn Effort.words(self) -> Text {
  tallies = [
    (@lifts, "lift"),
    (@slides, "slide"),
    (@buttons, "button"),
    (@scraps, "scrap"),
    (@crumbs, "crumb"),
    (@drops, "drop"),
  ]

  var parts = tallies
    .filter(((count, _)) => count > 0)
    .map(((count, noun)) => count.with_noun(noun, "{noun}s"))
  last = parts.pop() else return "nothing"
  if parts.is_empty() { last } else { "{parts.join(", ")} and {last}" }
}

fn minutes(seconds: Int) -> Text {
  if seconds < 60 { "{seconds} s" } else { "{seconds / 60} min {seconds % 60} s" }
}
