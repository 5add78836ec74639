// Each entry's headline, with the names that the cloths had when it was written.
import ../room/names { Names }
import ../room/wording
import ../world { World }

pub type Headlines { pub readonly by_second: Map<Size, Text> = Map() }

pub fn Headlines.new() -> Headlines { Headlines {} }

// Writes one for the diary's latest entry, unless it has one already.
pub fn Headlines.catch_up(edit self, room: World, names: Names) {
  if room.diary.entries.last() is some(entry) and not @by_second.has(entry.second) {
    @by_second[entry.second] = wording.headline(entry, names, room.fort.cloths)
  }
}

pub fn Headlines.forget_after(edit self, entry: Size) {
  @by_second.retain((second, _) => second <= entry)
}
