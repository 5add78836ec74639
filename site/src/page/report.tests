test "the chart's lines rise with the count under each cloth" {
  samples = [(0, 10), (52, 3)].map(((a, b)) => Census {
    under: [a, b, 0, 0, 0, 0, 0, 0],
    outside: 0,
    crowd: none,
  })

  report = Report { ..Report.of(World.new(1)), samples }
  expect (report.chart_points(0), report.chart_points(1)) == ("0,72 1,20", "0,62 1,69")
}
