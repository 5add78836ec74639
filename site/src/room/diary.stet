// The record of where the crowd has settled, and of what it took to make it move.
import shading { Vec2 }
import ./census { Census }
import ./chart { Chart }
import ./cloth { Cloth, Piece, Pose }
import ./deeds { Deed }
import ./effort { Counter, Effort }

const most_entries = 50

// A crowd can only follow a cloth that has had a corner go farther than this.
const least_lead: F32 = 5

// How the crowd came to be under a cloth. The one that it moved from `is_old` if by then its letter
// had gone to another.
pub type Arrival = chose | followed | shuffled | moved(from: Piece, is_old: Bool)

// `second` is when the crowd settled under this cloth.
pub data Entry { key second: Size, cloth: Piece, arrival: Arrival, effort: Effort }

// The crowd's cloth, and the place where the last entry found the crowd. `pose` is how the cloth
// lay at that entry, or when it became the crowd's, if that was later.
data Home { cloth: Piece, pose: Pose, middle: Vec2 }

pub type Diary {
  pub readonly entries: List<Entry> = [],
  pub readonly counter: Counter = Counter(),
  pub readonly chart: Chart = Chart {},
  home: Home? = none,
}
  // So what `observe` claims holds of the whole diary.
  claim every method except [observe] { @entries == old @entries and identical(@home, old @home) }

pub fn Diary.new() -> Diary { Diary {} }

pub fn Diary.note(edit self, deed: Deed, second: Size) {
  if @counter.note(deed, second) { @chart.mark(second) }
}

pub spec fn Diary.is_emptied(self, other: Diary) -> Bool {
  identical(self, Diary { ..other, counter: @counter }) and @counter.is_emptied(other.counter)
}

// A move is judged by where the crowd lies, so swapping the cloth over it doesn't count as one. The
// new cloth becomes the crowd's once its own no longer lies where it settled.
pub fn Diary.observe(edit self, counted: Census, cloths: [Cloth], second: Size) {
  // An entry is never rewritten, and one only says "followed" or "shuffled" of the very piece that
  // the crowd had.
  claim every entry in @entries {
    (old @entries).has(entry)
      or (entry.cloth == counted.crowd?.cloth
        and (entry.arrival is :followed | :shuffled) == (old @home?.cloth == counted.crowd?.cloth))
  }

  // It says "followed" if that piece has moved, and "shuffled" if it hasn't. The 5 is README.md's
  // figure, and is written out so that a slip in `least_lead` can't change this claim too.
  claim every entry in @entries {
    (old @entries).has(entry) or entry.arrival is :chose | :moved(_, _) or any roof in cloths {
      old @home is some(home)
        and roof.piece() == home.cloth
        and (entry.arrival == :followed) == roof.has_moved(home.pose, 5)
    }
  }

  // How it lies is noted at each entry and when it becomes the crowd's, and at no other time.
  claim if @entries != old @entries or @home?.cloth != old @home?.cloth {
    any roof in cloths {
      @home is some(home) and roof.piece() == home.cloth and identical(roof.pose, home.pose)
    }
  } else {
    identical(@home, old @home) or @entries.last()?.second == second
  }

  // The crowd's cloth only ever changes to the one that it's settled under.
  claim @home?.cloth == old @home?.cloth
    or (counted.crowd is not none and @home?.cloth == counted.crowd?.cloth)

  @chart.observe(counted, second)
  crowd = counted.crowd else return
  roof = cloths.first_where(other => other.piece() == crowd.cloth)
    else panic("the crowd is under a missing cloth")
  if edit @home is some(home) and not crowd.has_moved_from(home.middle) {
    if home.cloth == crowd.cloth { return }
    if not cloths.any(other => other.piece() == home.cloth and other.lies_over(home.middle)) {
      (home.cloth, home.pose) = (crowd.cloth, roof.pose)
    }

    return
  }

  arrival = Arrival.of(@home, roof, cloths)
  @entries.push(Entry { second, cloth: crowd.cloth, arrival, effort: @counter.restart() })
  if @entries.size > most_entries { _ = @entries.remove(0) }
  @home = Home { cloth: crowd.cloth, pose: roof.pose, middle: crowd.middle }
}

fn Arrival.of(before: Home?, now: Cloth, cloths: [Cloth]) -> Arrival {
  home = before else return :chose
  from = home.cloth
  if from == now.piece() {
    return if now.has_moved(home.pose, least_lead) { :followed } else { :shuffled }
  }

  :moved(from, cloths.any(other => other.id == from.id and other.piece() != from))
}
