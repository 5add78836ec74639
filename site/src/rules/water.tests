test "a store can't give more than it holds" {
  var water = Water()
  water.pour(body(3), 500)
  water.move(body(3), air(7), 800)
  expect (water.held(body(3)), water.held(air(7)), water.supplied) == (0, 500, 500)
}

test "a negative exchange runs backward" {
  var water = Water()
  water.pour(room, 90)
  water.exchange(cloth(0), room, -40)
  expect (water.held(cloth(0)), water.held(room)) == (40, 50)
}

test "the first and last store of each kind are tallied under that kind" {
  var water = Water()
  water.pour(body(0), 1 * microliter)
  water.pour(body(most_lice - 1), 2 * microliter)
  water.pour(cloth(0), 10 * microliter)
  water.pour(cloth(most_cloths - 1), 20 * microliter)
  water.pour(room, 100 * microliter)
  water.pour(air(patches.count - 1), 200 * microliter)
  water.pour(puddle(0), 1000 * microliter)
  water.pour(puddle(patches.count - 1), 2000 * microliter)
  expect water.tally() == Tally { bodies: 3, cloth: 30, air: 300, puddles: 3000, supplied: 3333 }
}

test "halves of a microliter aren't lost from the tally" {
  var water = Water()
  for store in [body(0), cloth(0), room, puddle(0)] { water.pour(store, microliter / 2) }
  expect water.tally() == Tally { bodies: 0, cloth: 1, air: 0, puddles: 1, supplied: 2 }
}
