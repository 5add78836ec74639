// What the pointer does. With some tools it holds a cloth, and otherwise it moves the view.
import shading { Vec2, vec2 }
import extra/gestures
import widgets/toasts
import ../room/deeds { Deed }
import ../room/pen
import ./play

pub table Tool | label: Str | key: Str | hint: Str {
  slide        | "Slide"    | "1"      | "Drag a cloth along the floor. Go slowly, and the crowd may follow."
  lift         | "Lift"     | "2"      | "Hold a cloth to lift it. Carry it over the fence to put it away."
  join         | "Join"     | "3"      | "Tap where two cloths overlap to button them together. Tap a button to snip it off."
  drape        | "Drape"    | "4"      | "Tap to drape another scrap of cloth."
  crumb        | "Crumb"    | "5"      | "Tap to drop a crumb. Hungry woodlice only smell it from close by."
  drip         | "Drip"     | "6"      | "Tap to drip water. A damp cloth is tempting, even when it's empty."
}

pub var tool = Tool.lift

// The pointer that's holding a cloth, and those that are moving the view.
var holder: Int? = none
var pointers = gestures.Pointers()

pub fn choose(chosen: Tool) { @tool = chosen }

fn on_floor(event: PointerEvent) -> Vec2 {
  play.viewport.to_floor(vec2(F32(event.x), F32(event.y)))
}

fn Tool.deed_at(self, at: Vec2) -> Deed {
  match self {
    :slide => :slide(at)
    :lift => :lift(at)
    :join => :join(at)
    :drape => :drape(at)
    :crumb => :crumb(at)
    :drip => :drip(at)
  }
}

// The other tools act on a tap.
fn Tool.holds(self) -> Bool { self is :slide | :lift }

pub fn press(event: PointerEvent) {
  if event.button != 0 or @holder is not none { return }
  if @tool.holds()
      and @pointers.count() == 0
      and play.perform(@tool.deed_at(on_floor(event))) is none {
    @holder = event.id
  } else {
    @pointers.press(event)
  }
}

pub fn move(event: PointerEvent) {
  play.hover_over(on_floor(event))
  if @holder == event.id {
    _ = play.perform(:move_hand(on_floor(event)))
  } else if @pointers.move(event) is some(motion) {
    play.move_view(motion)
  }
}

pub fn release(event: PointerEvent) {
  if @holder == event.id { let_go() } else if @pointers.lift(event) { tap(on_floor(event)) }
}

fn tap(at: Vec2) {
  if @tool.holds() or not pen.contains(at) { return }
  if play.perform(@tool.deed_at(at)) is some(refusal) { toasts.show(refusal.message) }
}

pub fn cancel(event: PointerEvent) {
  if @holder == event.id { let_go() } else { @pointers.cancel(event) }
}

fn let_go() {
  @holder = none
  _ = play.perform(:let_go)
}

pub fn turn_wheel(event: PointerEvent) {
  event.prevent_default()
  play.move_view(gestures.wheel(event, always_zooms: true))
}
