// The mouse, a pen and fingers. A press that's heeded leaves its pointer in one of three states.
//
// - It holds a cloth, and is `hand.holder`. `pointers` is then empty, nothing is `waiting`, and any
//   other press is ignored.
// - It holds none, and is in `pointers`, which makes a tap, a drag or a pinch of it.
// - It's a lone finger that has landed on a cloth, and is both in `pointers` and `waiting`. It
//   takes hold when its wait is over, or when it's dragged or lifted. But if another lands first,
//   it stops waiting, and the two are a pinch.
//
// A press takes the hand from the keys, which let go of any cloth and hide `keyed_hand.place`. But
// while they hold one, a finger only takes it by tapping or taking hold, so a pinch can't drop it.
import shading { Vec2, vec2 }
import extra/gestures
import ../room/deeds { Deed }
import ./hand { Holder }
import ./keyed_hand
import ./play
import ./tools

// A finger that lands on a cloth may be the first of a pinch, so it waits before it takes hold.
const finger_wait = 250ms

// `hold` is what it will do where it landed, and `at` is where it is now.
data Finger { id: Int, hold: Deed, at: Vec2 }

var pointers = gestures.Pointers()
var waiting: Finger? = none

fn on_floor(event: PointerEvent) -> Vec2 {
  play.viewport.to_floor(vec2(F32(event.x), F32(event.y)))
}

fn is_holding(event: PointerEvent) -> Bool { hand.holder == Holder.pointer(event.id) }

pub fn press(event: PointerEvent) {
  if not event.touch or not keyed_hand.is_holding() { keyed_hand.give_way() }
  if event.button != 0 or hand.holder is some(:pointer(_)) { return }

  stop_waiting()
  hold = if @pointers.count() == 0 { tools.hold_at(on_floor(event)) } else { none }
  if not event.touch and hand.grab(hold, :pointer(event.id)) { return }
  @pointers.press(event)
  if hold is some(deed) {
    wait_to_take_hold(Finger { id: event.id, hold: deed, at: on_floor(event) })
  }
}

action wait_to_take_hold(finger: Finger) {
  restart if running

  @waiting = finger
  await sleep(finger_wait)
  take_hold()
}

fn take_hold() {
  finger = @waiting.take() else return
  keyed_hand.give_way()
  if not hand.grab(finger.hold, :pointer(finger.id)) { return }
  @pointers = gestures.Pointers()
  hand.carry_to(finger.at)
}

pub fn stop_waiting() { @waiting = none }

pub fn move(event: PointerEvent) {
  play.hover_over(on_floor(event))
  drag = @pointers.move(event)
  if edit @waiting is some(finger) and finger.id == event.id {
    finger.at = on_floor(event)
    if drag is not none { take_hold() }
  }

  if is_holding(event) {
    hand.carry_to(on_floor(event))
  } else if drag is some(motion) {
    play.move_view(motion)
  }
}

pub fn release(event: PointerEvent) {
  if @waiting?.id == event.id { take_hold() }
  if is_holding(event) {
    hand.let_go()
  } else if @pointers.lift(event) {
    keyed_hand.give_way()
    tools.tap(on_floor(event))
  }
}

pub fn cancel(event: PointerEvent) {
  if @waiting?.id == event.id { stop_waiting() }
  if is_holding(event) { hand.let_go() } else { @pointers.cancel(event) }
}

pub fn turn_wheel(event: PointerEvent) {
  event.prevent_default()
  play.move_view(gestures.wheel(event, always_zooms: true))
}
