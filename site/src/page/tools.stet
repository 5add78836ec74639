// The tools, and what the chosen one does at a place on the floor.
import shading { Vec2 }
import widgets/shortcuts { Keys }
import widgets/toasts
import ../room/deeds { Deed }
import ../room/pen
import ./play

pub table Tool | label: Str | key: Keys | hint: Str {
  slide        | "Slide"    | "1"       | "Drag a cloth along the floor. Go slowly, and the crowd may follow."
  lift         | "Lift"     | "2"       | "Hold a cloth to lift it. Carry it over the fence to put it away."
  join         | "Join"     | "3"       | "Tap where two cloths overlap to button them together. Tap a button to snip it off."
  drape        | "Drape"    | "4"       | "Tap to drape another scrap of cloth."
  crumb        | "Crumb"    | "5"       | "Tap to drop a crumb. Hungry woodlice only smell it from close by."
  drip         | "Drip"     | "6"       | "Tap to drip water. A damp cloth is tempting, even when it's empty."
  watch        | "Watch"    | "7"       | "Tap a woodlouse to follow its day. Scroll or pinch to look closer."
}

pub var tool = Tool.lift

pub fn choose(chosen: Tool) { @tool = chosen }

// This is none if the tool isn't one that holds a cloth, or if there's no cloth there.
pub fn hold_at(at: Vec2) -> Deed? {
  if play.sitting.room.fort.stitches_at(at).is_empty() { return none }
  match @tool {
    :slide => Deed.slide(at)
    :lift => Deed.lift(at)
    else => none
  }
}

pub fn tap(at: Vec2) {
  match @tool {
    :join => attempt(:join(at))
    :drape if pen.contains(at) => attempt(:drape(at))
    :crumb if pen.contains(at) => attempt(:crumb(at))
    :drip if pen.contains(at) => attempt(:drip(at))
    else => play.watch_at(at)
  }
}

fn attempt(deed: Deed) {
  if play.perform(deed) is some(refusal) { toasts.show(refusal.message) }
}
