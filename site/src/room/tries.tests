const one_lift = Try { effort: Effort { lifts: 1 }, outcome: :moved(100) }

test "a try tells its deeds, then each measure that isn't zero, and then how it ended" {
  (attempt, words) = each(
    (Try { effort: Effort {}, outcome: :not_moved(120) }, "nothing. Not moved after 2 min 0 s."),
    (Try { ..one_lift, seconds_held: 20 }, "1 lift, held 20 s. Moved in 1 min 40 s."),
    (
      Try { ..one_lift, lengths_shifted: 1, cloths_put_away: 1, outcome: :going },
      "1 lift, shifted 1 body length, 1 cloth put away. Still going.",
    ),
    (
      Try {
        effort: Effort { lifts: 2, drops: 1 },
        seconds_held: 61,
        lengths_shifted: 6,
        cloths_put_away: 2,
        outcome: :moved(53),
      },
      "2 lifts and 1 drop, held 1 min 1 s, shifted 6 body lengths, 2 cloths put away. Moved in 53 s.",
    ),
  )

  expect attempt.words() == words
}

fn stars(tries: [Try]) -> List<Bool> { List.filled_by(tries.size, k => has_star(tries, k)) }

// Each is worse than the one before it in one way, and better in all that count for less.
const ranked = [
  Try { ..one_lift, seconds_held: 8, outcome: :moved(900) },
  Try { ..one_lift, seconds_held: 9 },
  Try { ..one_lift, lengths_shifted: 9 },
  Try { ..one_lift, cloths_put_away: 1 },
  Try { ..one_lift, effort: Effort { lifts: 2 } },
]

test "the star goes by deeds, cloths put away, shift and hold, and then to the earliest" {
  (first, second) = (each(0..ranked.size), each(0..ranked.size))
  expect stars([ranked[first], ranked[second]]) == [first <= second, first > second]
}

test "each set of tools has a star of its own, and only for a try that moved the crowd" {
  efforts = [
    Effort {},
    Effort { lifts: 2 },
    Effort { slides: 1 },
    Effort { buttons: 1 },
    Effort { scraps: 1 },
    Effort { crumbs: 1 },
    Effort { drops: 3 },
    Effort { lifts: 2, drops: 2 },
  ]

  moved = efforts.map(effort => Try { ..one_lift, effort })
  failed = [Try { ..one_lift, outcome: :not_moved(5) }, Try { ..one_lift, outcome: :going }]
  expect stars(failed + moved) == [false, false] + List.filled(moved.size, true)

  fewer = Try { ..one_lift, effort: Effort { lifts: 1, drops: 2 } }
  expect stars([moved[7], fewer]) == [false, true]
}
