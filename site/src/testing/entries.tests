// Reading a diary as it would be if no cloth had a name.
import ../room/diary { Diary, Entry }
import ../room/names { Names }
import ../room/wording

// The other cloths in the room only matter to a name.
pub fn plain_headline(entry: Entry) -> Text { wording.headline(entry, Names(), []) }

pub fn told(diary: Diary) -> List<Text> {
  diary.entries.map(entry => "{plain_headline(entry)} {wording.story(entry)}")
}
