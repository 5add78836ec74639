test "the chart's lines rise with the count under each cloth" {
  (left, right) = (Piece { id: 0, serial: 0 }, Piece { id: 1, serial: 1 })
  samples = [(0, 10), (52, 3)].map(((a, b)) => Census {
    under: Map.of([(left, a), (right, b)], count => count),
    outside: 0,
    crowd: none,
  })

  report = Report { ..Report.of(World.new(1), Map()), samples }
  expect (report.chart_points(left), report.chart_points(right)) == ("0,72 1,20", "0,62 1,69")
}
