// A child's time with one room: where each of her tries started, and going back there. The world
// knows nothing of that, or of her names for its cloths.
import unicode
import ./room/cloth { Piece }
import ./room/deeds { Deed, Refusal }
import ./room/effort { Effort }
import ./room/names { Names }
import ./room/tries { Outcome, Try }
import ./sitting/logbook { Logbook, Words }
import ./sitting/meter { Meter }
import ./world { World }

part sitting/proofs

// The room just before the first deed that followed an entry, and the tries from there that have
// ended. An entry goes by its second.
data Start { entry: Size, room: Frozen<World>, tries: List<Try> = [] }

// While it's `ready` for a try, the room stands still. That try, or one that's running, is always
// from the last start.
type Phase = idle | ready | trying(Meter)

pub type Sitting {
  pub readonly room: World,
  pub readonly names: Names = Names(),
  logbook: Logbook = Logbook(),
  starts: List<Start> = [],
  phase: Phase = :idle,
}
  claim @phase is :idle or not @starts.is_empty()
  claim every start in @starts { not start.room.value.diary.entries.is_empty() }
  claim @phase is not :ready or not @room.diary.entries.is_empty()

  // So what those four claim holds of all that can happen to the room.
  claim every method except [perform, step, try_again, go_back] { identical(@room, old @room) }

  // No start or try is ever changed, and only going back past the latest start can lose one.
  claim every method except [go_back] { keeps(old @starts, @starts) }

  // No name lies in wait for a cloth that's still to come.
  claim every piece: Piece { @room.fort.has_draped(piece) or @names.of(piece) is none }

  // A cloth begins with no name.
  claim every method {
    every piece: Piece {
      (old @room.fort).has_draped(piece) or @names.of(piece) is none
    }
  }

  // Only she changes the name of a cloth that the room has had.
  claim every method except [name_cloth] {
    every piece: Piece {
      not @room.fort.has_draped(piece) or @names.of(piece) == old @names.of(piece)
    }
  }

  // An entry keeps its words, and only going back can lose it.
  claim every method except [try_again, go_back] {
    every second, words in old @logbook.by_second { @logbook.by_second.get(second) == words }
  }

pub fn Sitting.new(seed: Int) -> Sitting { Sitting { room: World.new(seed) } }

// Returns the reason if it can't be done.
pub fn Sitting.perform(edit self, deed: Deed) -> Refusal? {
  // It does just what it would in a world with no tries, unless the room goes on standing still.
  spec done = performed(old @room, deed)
  spec is_a_try = is_worth_a_try(old @room, done)
  claim if old @phase is :ready and not is_a_try {
    identical(self, old self)
  } else {
    identical(@room, done)
  }

  claim (@phase is :trying(_)) == (old @phase is :trying(_) or is_a_try)

  // A start is the room just before the first deed that's counted.
  claim if old @phase is :idle and is_a_try {
    @has_added_start(old self)
  } else {
    @starts.size == old @starts.size
  }

  // No deed in the course of a hold changes its shift, not even moving the hand.
  claim if deed is not :lift(_) | :slide(_) | :let_go and old @phase is :trying(_) {
    identical(@phase, old @phase)
  }

  if @phase is not :trying(_) and not @room.diary.entries.is_empty() {
    refusal = rehearse(@room, deed)
    is_counted = refusal is none and @room.diary.counter.counts(deed)
    if is_counted { @begin_try() } else if @phase is :ready { return refusal }
  }

  cloths = @room.fort.cloths.size
  if @room.perform(deed) is some(refusal) { return refusal }
  if deed is :lift(_) | :slide(_) | :let_go and edit @phase is :trying(meter) {
    meter.change_hold(@room.fort, cloths - @room.fort.cloths.size)
  }

  none
}

// It's tried on a copy of the room, since even a deed that's refused can use up some luck.
fn rehearse(take room: World, deed: Deed) -> Refusal? { room.perform(deed) }

pub fn Sitting.step(edit self) {
  claim if old @phase is :ready {
    identical(self, old self)
  } else {
    identical(@room, stepped(old @room))
  }

  // A hold's shift never shrinks, and only grows to a distance that the held spot has reached.
  claim if old @phase is :trying(was) and @phase is :trying(now) {
    now.follows_from(was, @room.fort.held_spot())
  }

  if @phase is :ready { return }
  @room.step()
  @logbook.catch_up(@room, @names)
  if edit @phase is :trying(meter) {
    meter.step(@room.fort)
    if @room.diary.entries.last() is some(entry) and entry.second != @last_start().entry {
      @end_try(copy entry.effort, :moved(@seconds_tried()))
    }
  }
}

// ## Tries

// An entry's first try makes the room as it is now that entry's start.
fn Sitting.begin_try(edit self) {
  if @phase is :idle {
    entry = @room.diary.entries.last() else panic("a try has no entry")
    @starts.push(Start { entry: entry.second, room: Frozen.of(@room) })
  }

  @phase = :trying(Meter(@room.fort))
}

fn Sitting.last_start(self) -> read Start { @starts.last() else panic("a try has no start") }

fn Sitting.seconds_tried(self) -> Int {
  @room.whole_seconds() - @last_start().room.value.whole_seconds()
}

fn Sitting.end_try(edit self, effort: Effort, outcome: Outcome) {
  :trying(meter) = @phase else return
  @starts[@starts.size - 1].tries.push(meter.reading(effort, outcome))
  @phase = :idle
}

// The tries of each entry that has a start, by the entry's second. One that's running comes last.
fn Sitting.tries(self) -> Map<Size, List<Try>> {
  var listed = Map.of(@starts, start => (start.entry, start.tries))
  if @phase is :trying(meter) {
    running = meter.reading(@room.diary.counter.effort, :going)
    listed.get_or_insert(@last_start().entry, []).push(running)
  }

  listed
}

// ## The diary

// All that the notebook says of an entry. One that has tries has a start to go back to.
pub data ListedEntry { key second: Size, headline: Text, story: Text, tries: List<Try> }

// The latest comes first.
pub fn Sitting.listed_entries(self) -> List<ListedEntry> {
  var by_entry = @tries()
  @room.diary.entries.reversed().map(entry => {
    Words { headline, story } = @logbook.by_second[entry.second]
    ListedEntry {
      second: entry.second,
      headline,
      story,
      tries: by_entry.swap_remove(entry.second) else [],
    }
  })
}

// ## Naming

// A scrap may have gone with its try while she was typing.
pub fn Sitting.name_cloth(edit self, piece: Piece, typed: Str) {
  claim identical(self, Sitting { ..old self, names: @names })
  claim if @room.fort.has_draped(piece) { (@names.of(piece) else "") == unicode.trim(typed) }
  claim every other: Piece { other == piece or @names.of(other) == old @names.of(other) }

  if @room.fort.has_draped(piece) { @names.give(piece, typed) }
}

// ## Going back

// The second of the last entry that has a start.
pub fn Sitting.latest_start(self) -> Size? { @starts.last()?.entry }

pub fn Sitting.try_again(edit self) {
  claim if old @starts.is_empty() {
    identical(self, old self)
  } else {
    @is_back_at((old self).last_start().entry)
  }

  claim every second, words in old @logbook.by_second {
    (@latest_start() is some(entry) and second > entry) or @logbook.by_second.get(second) == words
  }

  if @latest_start() is some(entry) { @go_back(entry) }
}

// An entry that has no start has nowhere to go back to.
pub fn Sitting.go_back(edit self, entry: Size) {
  // The room is that start's, whatever has happened since, and the starts up to it are kept.
  claim if (old @starts).any(start => start.entry == entry) {
    @is_back_at(entry)
      and @starts.size <= old @starts.size
      and keeps((old @starts)[..@starts.size], @starts)
  } else {
    identical(self, old self)
  }

  claim every second, words in old @logbook.by_second {
    second > entry or @logbook.by_second.get(second) == words
  }

  found = @starts.find_last_where(start => start.entry == entry) else return
  @end_try(copy @room.diary.counter.effort, :not_moved(@seconds_tried()))
  @starts.truncate(found + 1)
  @room = @starts[found].room.value
  @room.empty_hand()
  @names.forget_undraped(@room.fort)
  @logbook.forget_after(entry)
  @phase = :ready
}

// The number of the try that the room is standing still for.
pub fn Sitting.ready_for(self) -> Int? {
  if @phase is :ready { @last_start().tries.size + 1 } else { none }
}

pub fn Sitting.just_watch(edit self) {
  if @phase is :ready { @begin_try() }
}
