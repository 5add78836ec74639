const facing_right = Stance {
  column: 10,
  row: 20,
  left: Antenna { across: 2, down: -1 },
  right: Antenna { across: 2, down: 1 },
}

test "each antenna feels the patch under its own tip" {
  var spots: Spots = List.filled(patches.count, Spot {})
  spots[patches.at(12, 19)].dark = 90
  spots[patches.at(12, 21)].damp = 70
  felt = sense(spots, facing_right, 0)
  expect (felt.here, felt.left, felt.right) == (Spot {}, Spot { dark: 90 }, Spot { damp: 70 })
}

test "an antenna doesn't reach around the edge of the pen to the next row" {
  var spots: Spots = List.filled(patches.count, Spot {})
  for row in 0..patches.rows { spots[patches.at(1, row)].dark = 90 }
  felt = sense(spots, Stance { ..facing_right, column: patches.columns - 1 }, 0)
  expect (felt.left.dark, felt.right.dark) == (0, 0)
}
