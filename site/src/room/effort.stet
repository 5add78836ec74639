// The counting of a child's deeds, from one diary entry to the next.
import shading { Vec2 }
import ./deeds { Deed }

// What has been done since the crowd last settled. `began` is the second of the first deed.
pub data Effort {
  began: Size? = none,
  lifts: Size = 0,
  slides: Size = 0,
  buttons: Size = 0,
  scraps: Size = 0,
  crumbs: Size = 0,
  drops: Size = 0,
}

// Such as "2 lifts, 1 slide and 3 drops".
pub fn Effort.words(self) -> Text {
  tallies = [
    (@lifts, "lift"),
    (@slides, "slide"),
    (@buttons, "button"),
    (@scraps, "scrap"),
    (@crumbs, "crumb"),
    (@drops, "drop"),
  ]

  var parts = tallies
    .filter(((count, _)) => count > 0)
    .map(((count, noun)) => count.with_noun(noun, "{noun}s"))
  last = parts.pop() else return "nothing"
  if parts.is_empty() { last } else { "{parts.join(", ")} and {last}" }
}

// A lift or a slide that's still going on. An entry leaves it uncounted, and `hand` then stays put
// until the hand has moved on from there, which counts it again.
data Hold { is_lifting: Bool, hand: Vec2, is_counted: Bool = true }

pub type Counter { pub readonly effort: Effort = Effort {}, hold: Hold? = none }

pub fn Counter.new() -> Counter { Counter {} }

// Whether this deed would add to the effort, if it were done now.
pub fn Counter.counts(self, deed: Deed) -> Bool {
  match deed {
    :let_go => false
    :move_hand(to) => @hold is some(hold) and not hold.is_counted and deeds.is_a_move(hold.hand, to)
    else => true
  }
}

// Returns whether it was counted.
pub fn Counter.note(edit self, deed: Deed, second: Size) -> Bool {
  claim result == (old self).counts(deed) and result == (@effort != old @effort)

  is_counted = @counts(deed)
  match deed {
    :lift(at) => @count_hold(true, at)
    :slide(at) => @count_hold(false, at)
    :move_hand(to) => if edit @hold is some(hold) {
      if is_counted { @count_hold(hold.is_lifting, to) } else if hold.is_counted { hold.hand = to }
    }
    :let_go => @hold = none
    :join(_) => @effort.buttons += 1
    :drape(_) => @effort.scraps += 1
    :crumb(_) => @effort.crumbs += 1
    :drip(_) => @effort.drops += 1
  }

  if is_counted { @effort.began = @effort.began else second }
  is_counted
}

fn Counter.count_hold(edit self, is_lifting: Bool, hand: Vec2) {
  @hold = Hold { is_lifting, hand }
  if is_lifting { @effort.lifts += 1 } else { @effort.slides += 1 }
}

// Hands over the effort so far for an entry, and counts afresh.
pub fn Counter.restart(edit self) -> Effort {
  if edit @hold is some(hold) { hold.is_counted = false }
  replace(edit @effort, Effort {})
}

pub spec fn Counter.is_emptied(self, other: Counter) -> Bool {
  identical(self, Counter { ..other, hold: none })
}
