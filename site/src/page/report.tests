import ../room/census { Census }
import ../room/tries { Try }
import ../testing/landmarks { piece_a, piece_b }

fn first_report() -> Report { Report.of(World.new(1), Names(), []) }

test "the chart's lines rise with the count under each cloth" {
  samples = [(0, 10), (52, 3)].map(((under_a, under_b)) => Census {
    under: Map.of([(piece_a, under_a), (piece_b, under_b)], count => count),
    outside: 0,
    crowd: none,
  })

  report = Report { ..first_report(), chart: Chart { samples } }
  expect (report.chart_points(piece_a), report.chart_points(piece_b)) == ("0,72 1,20", "0,62 1,69")
}

test "the chart's minutes are the room's, and scroll with it" {
  at_first = first_report()
  expect at_first.chart_minutes() == [0, 1, 2, 3, 4, 5]
  expect (at_first.across(0), at_first.across(303)) == (0.0, 100.0)

  later = Report { ..at_first, chart: Chart { from: 63 } }
  expect later.chart_minutes() == [2, 3, 4, 5, 6]
  expect (later.across(63), later.across(366)) == (0.0, 100.0)
}

test "a line can break anywhere but within a time" {
  (sentence, kept) = each(
    ("It took 1 min 3 s, with no help.", "It took 1~min~3~s, with no help."),
    ("It took 1 slide and 2 scraps, over 30 s.", "It took 1 slide and 2 scraps, over 30~s."),
    (
      "1 lift, held 12 min 0 s, shifted 6 body lengths. Moved in 20 min 40 s.",
      "1 lift, held 12~min~0~s, shifted 6 body lengths. Moved in 20~min~40~s.",
    ),
  )

  expect keep_times_whole(sentence).replace("\u{a0}", "~") == kept
}

test "a star is spoken of only while a try that the diary lists has one" {
  (outcome, is_starred): (tries.Outcome, Bool) =
    each((:moved(100), true), (:not_moved(100), false), (:going, false))

  made = [tries.Outcome.not_moved(5), outcome].map(end => Try { effort: Effort {}, outcome: end })
  latest = ListedEntry { second: 203, headline: "", story: "", tries: [] }
  report = Report {
    ..first_report(),
    entries: [latest, ListedEntry { ..latest, second: 63, tries: made }],
  }

  expect report.has_star() == is_starred
}
