// The child's hand, which is moved by the pointer or by the keys. With some tools it holds a cloth,
// and otherwise a drag moves the view.
import shading { Vec2, vec2 }
import extra/gestures
import widgets/shortcuts { Keys }
import widgets/toasts
import ../room/deeds { Deed }
import ../room/pen
import ./play

pub table Tool | label: Str | key: Keys | hint: Str {
  slide        | "Slide"    | "1"       | "Drag a cloth along the floor. Go slowly, and the crowd may follow."
  lift         | "Lift"     | "2"       | "Hold a cloth to lift it. Carry it over the fence to put it away."
  join         | "Join"     | "3"       | "Tap where two cloths overlap to button them together. Tap a button to snip it off."
  drape        | "Drape"    | "4"       | "Tap to drape another scrap of cloth."
  crumb        | "Crumb"    | "5"       | "Tap to drop a crumb. Hungry woodlice only smell it from close by."
  drip         | "Drip"     | "6"       | "Tap to drip water. A damp cloth is tempting, even when it's empty."
  watch        | "Watch"    | "7"       | "Tap a woodlouse to follow its day. Scroll or pinch to look closer."
}

pub var tool = Tool.lift

// What's holding a cloth, if anything is.
type Holder = pointer(id: Int) | keyboard

var holder: Holder? = none

pub fn choose(chosen: Tool) { @tool = chosen }

// This is none if the tool isn't one that holds a cloth, or if there's no cloth there.
fn hold_at(at: Vec2) -> Deed? {
  if play.sitting.room.fort.stitches_at(at).is_empty() { return none }
  match @tool {
    :slide => Deed.slide(at)
    :lift => Deed.lift(at)
    else => none
  }
}

fn grab(hold: Deed?, by: Holder) -> Bool {
  deed = hold else return false
  if play.perform(deed) is none { @holder = by }
  @holder is not none
}

fn let_go() {
  @holder = none
  _ = play.perform(:let_go)
}

// The room is about to be replaced, and whatever it was holding goes with the old one.
pub fn empty() { (@holder, @waiting) = (none, none) }

fn tap(at: Vec2) {
  match @tool {
    :join => attempt(:join(at))
    :drape if pen.contains(at) => attempt(:drape(at))
    :crumb if pen.contains(at) => attempt(:crumb(at))
    :drip if pen.contains(at) => attempt(:drip(at))
    else => play.watch_at(at)
  }
}

fn attempt(deed: Deed) {
  if play.perform(deed) is some(refusal) { toasts.show(refusal.message) }
}

// ## The pointer

// These are the ones that are moving the view, or that still may.
var pointers = gestures.Pointers()

// A finger that lands on a cloth may be the first of a pinch, so it waits before it takes hold.
const finger_wait = 250ms

// `hold` is what it will do where it landed, and `at` is where it is now.
data Finger { id: Int, hold: Deed, at: Vec2 }

var waiting: Finger? = none

fn on_floor(event: PointerEvent) -> Vec2 {
  play.viewport.to_floor(vec2(F32(event.x), F32(event.y)))
}

fn is_holding(event: PointerEvent) -> Bool { @holder == Holder.pointer(event.id) }

pub fn press(event: PointerEvent) {
  // A finger leaves a cloth with the keys until it uses the tool, so that a pinch can't drop it.
  if not event.touch or @holder != Holder.keyboard { take_over_from_keys() }
  if event.button != 0 or @holder is some(:pointer(_)) { return }

  // A second finger makes a pinch of the first, even if that's waiting.
  @waiting = none
  hold = if @pointers.count() == 0 { hold_at(on_floor(event)) } else { none }
  if not event.touch and grab(hold, :pointer(event.id)) { return }
  @pointers.press(event)
  if hold is some(deed) {
    wait_to_take_hold(Finger { id: event.id, hold: deed, at: on_floor(event) })
  }
}

action wait_to_take_hold(finger: Finger) {
  restart if running

  @waiting = finger
  await sleep(finger_wait)
  take_hold()
}

fn take_hold() {
  finger = @waiting.take() else return
  take_over_from_keys()
  if not grab(finger.hold, :pointer(finger.id)) { return }
  @pointers = gestures.Pointers()
  _ = play.perform(:move_hand(finger.at))
}

fn take_over_from_keys() {
  if @holder == Holder.keyboard { let_go() }
  @keyed_place = none
}

pub fn move(event: PointerEvent) {
  play.hover_over(on_floor(event))
  drag = @pointers.move(event)
  if edit @waiting is some(finger) and finger.id == event.id {
    finger.at = on_floor(event)
    if drag is not none { take_hold() }
  }

  if is_holding(event) {
    _ = play.perform(:move_hand(on_floor(event)))
  } else if drag is some(motion) {
    play.move_view(motion)
  }
}

pub fn release(event: PointerEvent) {
  if @waiting?.id == event.id { take_hold() }
  if is_holding(event) {
    let_go()
  } else if @pointers.lift(event) {
    take_over_from_keys()
    tap(on_floor(event))
  }
}

pub fn cancel(event: PointerEvent) {
  if @waiting?.id == event.id { @waiting = none }
  if is_holding(event) { let_go() } else { @pointers.cancel(event) }
}

pub fn turn_wheel(event: PointerEvent) {
  event.prevent_default()
  play.move_view(gestures.wheel(event, always_zooms: true))
}

// ## The keys

const nudge_length: F32 = 4

// The hand is drawn as a disk of this radius, in pixels.
const hand_radius: F32 = 14

// Where the arrow keys have put the hand, once they've been used.
pub var keyed_place: Vec2? = none

fn show_hand(place: Vec2) {
  @keyed_place = place
  play.keep_in_sight(place, hand_radius)
}

// It can go just over the fence, to put a cloth away.
pub fn nudge(direction: Vec2) {
  shown = play.viewport.to_window(@keyed_place else play.viewport.focus)
  moved = play.viewport.to_floor(shown + direction * (nudge_length * play.viewport.scale()))
  place = pen.keep_inside(moved, -nudge_length)
  show_hand(place)
  play.hover_over(place)
  if @holder == Holder.keyboard { _ = play.perform(:move_hand(place)) }
}

pub fn use_tool() {
  place = @keyed_place else play.viewport.focus
  show_hand(place)
  if @holder is not none { let_go() } else if not grab(hold_at(place), :keyboard) { tap(place) }
}

pub fn zoom(growth: F64) {
  shown = play.viewport.to_window(@keyed_place else pen.center)
  play.move_view(gestures.Motion { x: F64(shown.x), y: F64(shown.y), scale: growth })
}
