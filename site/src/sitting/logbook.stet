// Each entry's words. They're written once, with the names that the cloths had then.
import ../room/names { Names }
import ../room/wording
import ../world { World }

pub data Words { headline: Text, story: Text }

pub type Logbook { pub readonly by_second: Map<Size, Words> = Map() }

pub fn Logbook.new() -> Logbook { Logbook {} }

// Writes up the diary's latest entry, unless that has been done.
pub fn Logbook.catch_up(edit self, room: World, names: Names) {
  if room.diary.entries.last() is some(entry) and not @by_second.has(entry.second) {
    headline = wording.headline(entry, names, room.fort.cloths)
    @by_second[entry.second] = Words { headline, story: wording.story(entry) }
  }
}

pub fn Logbook.forget_after(edit self, entry: Size) {
  @by_second.retain((second, _) => second <= entry)
}
