import shading { vec2 }

test "every woodlouse has a name of its own" {
  expect Set.of(names.words().list()).size == water.most_lice
}

test "a card gives its company, its water and its hunger" {
  var supply = Water()
  supply.pour(water.body(7), 45 * water.microliter)
  louse = Louse {
    id: 7,
    at: vec2(9, 9),
    heading: 0,
    length: 5,
    activity: :resting,
    hunger: 600,
    touching: 3,
  }

  expect Card.of(louse, supply) == Card {
    name: "Marmalade",
    doing: "is resting against 3 others",
    water_percent: 75,
    hunger_percent: 25,
  }
}
