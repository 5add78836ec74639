// Reading a line back from the notebook's chart.
import test_tabs { css }
import ./visit { Visit }

// The counts along a line, whose points are measured down from 72 woodlice.
pub fn counts_along(points: Str) -> List<Int> {
  points.words().list().map(point => {
    72 - (point.cut(',').1?.to_int() else panic("{point} isn't a point"))
  })
}

pub fn chart_line(room: Visit, selector: Str) -> List<Int> {
  counts_along(room.tab.attribute(css(selector), "points") else panic("{selector} isn't a line"))
}
