// What a child can do in the room, and why she sometimes can't.
import shading { Vec2 }

pub type Deed =
  | slide(Vec2)
  | lift(Vec2)
  | move_hand(Vec2)
  | let_go
  | join(Vec2)
  | drape(Vec2)
  | crumb(Vec2)
  | drip(Vec2)

// A hand that's meant to be still wobbles by up to this much. An arrow key moves it farther.
const wobble: F32 = 3

pub fn is_a_move(from: Vec2, to: Vec2) -> Bool { (to - from).length() > wobble }

pub table Refusal | message: Str {
  no_cloth        | "There's no cloth there."
  no_overlap      | "Slide one cloth over another, and then sew where they overlap."
  out_of_cloth    | "That's all the cloth there is. Lift one over the fence to put it away."
  too_crumby      | "That's plenty of crumbs for now."
  dropper_empty   | "The dropper is empty."
}
