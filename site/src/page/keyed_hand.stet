// The hand as the keys move it, which is drawn on the floor in place of a pointer.
import shading { Vec2 }
import extra/gestures
import ../room/pen
import ./hand { Holder }
import ./play
import ./tools

const nudge_length: F32 = 4

// The hand is drawn as a disk of this radius, in pixels.
const hand_radius: F32 = 14

// Where the arrow keys have put the hand, once they've been used.
pub var place: Vec2? = none

pub fn is_holding() -> Bool { hand.holder == Holder.keyboard }

// A pointer is taking over.
pub fn give_way() {
  if is_holding() { hand.let_go() }
  @place = none
}

fn show_at(at: Vec2) {
  @place = at
  play.keep_in_sight(at, hand_radius)
}

// It can go just over the fence, to put a cloth away.
pub fn nudge(direction: Vec2) {
  shown = play.viewport.to_window(@place else play.viewport.focus)
  moved = play.viewport.to_floor(shown + direction * (nudge_length * play.viewport.scale()))
  at = pen.keep_inside(moved, -nudge_length)
  show_at(at)
  play.hover_over(at)
  if is_holding() { hand.carry_to(at) }
}

pub fn use_tool() {
  at = @place else play.viewport.focus
  show_at(at)
  if hand.holder is not none {
    hand.let_go()
  } else if not hand.grab(tools.hold_at(at), :keyboard) {
    tools.tap(at)
  }
}

pub fn zoom(growth: F64) {
  shown = play.viewport.to_window(@place else pen.center)
  play.move_view(gestures.Motion { x: F64(shown.x), y: F64(shown.y), scale: growth })
}
