const in_a_pane = vec2(80, 25)

test "the day begins sunny, and comes round again after a night" {
  hours = [0.0, 130.0, 220.0, 280.0, 360.0].map(seconds => Sky.at(seconds).hour())
  expect hours == [:morning, :afternoon, :evening, :night, :morning]
}

test "dusk and dawn come on gradually" {
  for second in 0..day_seconds {
    (now, soon) = (Sky.at(F64(second)).night, Sky.at(F64(second + 1)).night)
    expect 0 <= now <= 1 and abs(soon - now) < 0.06
  }
}

test "a window bar is darker than sunshine, night darker still, and cloth darkest" {
  (day, night) = (Sky.at(0.0), Sky.at(280.0))
  expect day.darkness(in_a_pane, 1) == 0
  expect day.darkness(pen.center, 1) == 40
  expect night.darkness(in_a_pane, 1) == 60
  expect day.darkness(in_a_pane, 0.08) == 92
}
