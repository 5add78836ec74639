test "a curled woodlouse is a ball, shorter than it was and a little wider" {
  flat = Louse { id: 0, at: vec2(50, 50), heading: 0, length: 5 }
  (long, ball) = (figure(flat, Water()), figure(Louse { ..flat, curl: 1 }, Water()))
  expect long.outwardness(vec2(52, 50)) < 1 < ball.outwardness(vec2(52, 50))
  expect ball.outwardness(vec2(50, 51.5)) < 1 < long.outwardness(vec2(50, 51.5))
}

test "walkers are drawn over sleepers" {
  walker = Louse { id: 0, at: vec2(10, 10), heading: 0, length: 5 }
  sleeper = Louse { ..walker, at: vec2(20, 20), activity: :resting }
  expect of([walker, sleeper], Water()).map(drawn => drawn.at) == [sleeper.at, walker.at]
}
