// What the notebook says about the world at one moment.
import ../room/air
import ../room/chart { Chart }
import ../room/cloth { Pattern, Piece }
import ../room/effort { Effort }
import ../room/names { Names }
import ../room/sky { Hour }
import ../room/tries
import ../rules/senses { Percent }
import ../rules/water { Tally }
import ../sitting { ListedEntry }
import ../world { World }

pub data Shelter {
  key piece: Piece,
  pattern: Pattern,
  name: Text?,
  lodgers: Size,
  wetness: Percent,
}

// The latest entry comes first.
pub data Report {
  hour: Hour,
  shelters: List<Shelter>,
  outside: Size,
  chart: Chart,
  water: Tally,
  drops_left: Size,
  entries: List<ListedEntry>,
  effort: Effort,
}

pub fn Report.of(world: World, names: Names, take entries: List<ListedEntry>) -> Report {
  claim result.water == world.water.tally()
  claim every shelter in result.shelters {
    shelter.lodgers == world.census().lodgers(shelter.piece)
  }

  counted = world.census()
  shelters = world.fort.cloths.sorted_by(cloth => cloth.id).map(cloth => Shelter {
    piece: cloth.piece(),
    pattern: cloth.pattern,
    name: names.of(cloth.piece()),
    lodgers: counted.lodgers(cloth.piece()),
    wetness: air.wetness(world.water, cloth),
  })

  Report {
    hour: world.sky().hour(),
    shelters,
    outside: counted.outside,
    chart: world.diary.chart,
    water: world.water.tally(),
    drops_left: world.dropper.drops_left,
    entries,
    effort: world.diary.counter.effort,
  }
}

// Whether any try that's listed under an entry has a star.
pub fn Report.has_star(self) -> Bool {
  for entry in @entries {
    for k in 0..entry.tries.size {
      if tries.has_star(entry.tries, k) { return true }
    }
  }

  false
}

// Gives each time, such as "1 min 3 s", spaces at which no line can break. A toast takes no markup,
// so a style couldn't do it.
pub fn keep_times_whole(sentence: Str) -> Text {
  var kept = "", previous = ""
  for word in sentence.words() {
    is_in_time = word is "min" | "s" | "s," | "s." or previous == "min"
    if not kept.is_empty() {
      kept.add(if is_in_time { "\u{a0}" } else { " " })
    }

    kept.add(word)
    previous = word
  }

  kept
}

// ## The chart

// It runs from one sample before the first to one after the last, so that every mark has a place.
pub const chart_width = chart.most_samples + 1
const chart_seconds = chart_width * chart.sample_seconds

// How far across the chart a second is, in percent.
pub fn Report.across(self, second: Int) -> F64 { F64(second - @chart.from) * 100.0 / chart_seconds }

// The whole minutes of the room's time that are on the chart.
pub fn Report.chart_minutes(self) -> List<Int> {
  (first, last) = (@chart.from.ceil_div(60), (@chart.from + chart_seconds) / 60)
  List.filled_by(last - first + 1, k => first + k)
}

// The cloths that have been put away, but are still on the chart.
pub fn Report.put_away(self) -> List<Piece> {
  var charted = Set<Piece>()
  for sample in @chart.samples {
    for piece, _ in sample.under { _ = charted.add(piece) }
  }

  charted.keys().filter(piece => not @has_cloth(piece))
}

pub fn Report.has_cloth(self, piece: Piece) -> Bool {
  @shelters.any(shelter => shelter.piece == piece)
}

// The chart's line for one cloth. It's a unit across for each sample and a unit up for each
// woodlouse. If the cloth has been put away, it ends at the first sample without it.
pub fn Report.chart_points(self, piece: Piece) -> Text {
  var size = @chart.samples.size
  if not @has_cloth(piece)
      and @chart.samples.find_last_where(sample => sample.under.has(piece)) is some(last) {
    size = min(last + 2, size)
  }

  List.filled_by(size, k => "{k},{water.most_lice - @chart.samples[k].lodgers(piece)}").join(" ")
}
