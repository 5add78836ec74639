// The child's one hand, and who's holding a cloth with it. pointer.stet and keyed_hand.stet both
// move it, and the top of pointer.stet says how they share it.
import shading { Vec2 }
import ../room/deeds { Deed }
import ./play

pub type Holder = pointer(id: Int) | keyboard

pub var holder: Holder? = none

// Returns whether a cloth is now in hand.
pub fn grab(hold: Deed?, by: Holder) -> Bool {
  deed = hold else return false
  if play.perform(deed) is none { @holder = by }
  @holder is not none
}

pub fn carry_to(place: Vec2) { _ = play.perform(:move_hand(place)) }

pub fn let_go() {
  @holder = none
  _ = play.perform(:let_go)
}

// It's no deed, since the room that had the cloth is about to be replaced.
pub fn forget_hold() { @holder = none }
