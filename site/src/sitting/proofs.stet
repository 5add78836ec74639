// What only the claims about a sitting use. None of it runs on the page.
part of sitting

// A claim can't edit a world, so these two give the one that would result.
fn performed(take room: World, deed: Deed) -> World {
  _ = room.perform(deed)
  room
}

fn stepped(take room: World) -> World {
  room.step()
  room
}

// The deed that made `before` into `after` came after an entry, and was counted.
spec fn is_worth_a_try(before: World, after: World) -> Bool {
  not before.diary.entries.is_empty() and after.diary.counter.effort != before.diary.counter.effort
}

spec fn Sitting.has_added_start(self, before: Sitting) -> Bool {
  @starts.size == before.starts.size + 1
    and identical(@starts[@starts.size - 1].room.value, before.room)
    and @starts[@starts.size - 1].entry == before.room.diary.entries.last()?.second
}

spec fn Sitting.is_back_at(self, entry: Size) -> Bool {
  @phase is :ready
    and @starts.last() is some(start)
    and start.entry == entry
    and @room.is_emptied(start.room.value)
}

spec fn keeps(before: [Start], after: [Start]) -> Bool {
  before.size <= after.size and every k, start in before {
    after[k].entry == start.entry
      and identical(after[k].room, start.room)
      and start.tries.size <= after[k].tries.size
      and every n, attempt in start.tries { after[k].tries[n] == attempt }
  }
}

// ## Names

// Take two sittings that differ only in their names, and in the words that those were put into.
// Whatever happens to both, they go on having the same room, starts and tries.
pub proof fn names_change_nothing_else(one: Sitting, other: Sitting, event: Happening) {
  require are_alike_but_for_names(one, other)
  claim if undergone(one, event) returns one_after and undergone(other, event) returns other_after {
    are_alike_but_for_names(one_after, other_after)
  }
}

spec fn are_alike_but_for_names(one: Sitting, other: Sitting) -> Bool {
  identical(one.room, other.room)
    and identical(one.starts, other.starts)
    and identical(one.phase, other.phase)
}

pub type Happening = perform(Deed) | step | just_watch | try_again | go_back(entry: Size)

fn undergone(take sitting: Sitting, event: Happening) -> Sitting {
  match event {
    :perform(deed) => _ = sitting.perform(deed)
    :step => sitting.step()
    :just_watch => sitting.just_watch()
    :try_again => sitting.try_again()
    :go_back(entry) => sitting.go_back(entry)
  }

  sitting
}
