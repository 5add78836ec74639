// What the pointer does. With some tools it holds a cloth, and otherwise it moves the view.
import shading { Vec2, vec2 }
import extra/gestures
import widgets/toasts
import ../room/deeds { Deed }
import ../room/pen
import ./play

pub table Tool | label: Str | key: Str | hint: Str {
  slide        | "Slide"    | "1"      | "Drag a cloth along the floor. Go slowly, and the crowd may follow."
  lift         | "Lift"     | "2"      | "Hold a cloth to lift it. Carry it over the fence to put it away."
  join         | "Join"     | "3"      | "Tap where two cloths overlap to button them together. Tap a button to snip it off."
  drape        | "Drape"    | "4"      | "Tap to drape another scrap of cloth."
  crumb        | "Crumb"    | "5"      | "Tap to drop a crumb. Hungry woodlice only smell it from close by."
  drip         | "Drip"     | "6"      | "Tap to drip water. A damp cloth is tempting, even when it's empty."
  watch        | "Watch"    | "7"      | "Tap a woodlouse to follow its day. Scroll or pinch to look closer."
}

pub var tool = Tool.lift

// The pointer that's holding a cloth, and those that are moving the view.
var holder: Int? = none
var pointers = gestures.Pointers()

pub fn choose(chosen: Tool) { @tool = chosen }

fn on_floor(event: PointerEvent) -> Vec2 {
  play.viewport.to_floor(vec2(F32(event.x), F32(event.y)))
}

// Returns false if the tool isn't one that holds a cloth, or if there's no cloth there.
fn grab(at: Vec2) -> Bool {
  match @tool {
    :slide => play.perform(:slide(at)) is none
    :lift => play.perform(:lift(at)) is none
    else => false
  }
}

pub fn press(event: PointerEvent) {
  if event.button != 0 or @holder is not none { return }
  if @pointers.count() == 0 and grab(on_floor(event)) {
    @holder = event.id
  } else {
    @pointers.press(event)
  }
}

pub fn move(event: PointerEvent) {
  play.hover_over(on_floor(event))
  if @holder == event.id {
    _ = play.perform(:move_hand(on_floor(event)))
  } else if @pointers.move(event) is some(motion) {
    play.move_view(motion)
  }
}

pub fn release(event: PointerEvent) {
  if @holder == event.id { let_go() } else if @pointers.lift(event) { tap(on_floor(event)) }
}

fn tap(at: Vec2) {
  match @tool {
    :join => attempt(:join(at))
    :drape if pen.contains(at) => attempt(:drape(at))
    :crumb if pen.contains(at) => attempt(:crumb(at))
    :drip if pen.contains(at) => attempt(:drip(at))
    else => play.watch_at(at)
  }
}

fn attempt(deed: Deed) {
  if play.perform(deed) is some(refusal) { toasts.show(refusal.message) }
}

pub fn cancel(event: PointerEvent) {
  if @holder == event.id { let_go() } else { @pointers.cancel(event) }
}

fn let_go() {
  @holder = none
  _ = play.perform(:let_go)
}

pub fn turn_wheel(event: PointerEvent) {
  event.prevent_default()
  play.move_view(gestures.wheel(event, always_zooms: true))
}
