// All the cloths on the floor, and the shelter that they give.
import shading { Vec2 }
import ../rules/patches
import ../rules/water { ClothId }
import ./cloth { Cloth, Pattern, Piece, Pose }
import ./deeds
import ./pen

// How many layers of cloth lie on a patch, and which is the lowest if there are any.
pub data Cover { layers: Size = 0, lowest: ClothId = 0 }

pub type Covers = List<Cover> where it.size == patches.count

// A point that's fixed in one cloth's weave.
pub data Stitch { cloth: ClothId, on_cloth: Vec2 }

// Where a child has hold of a cloth, where her hand was when she took it, and where it is now.
pub data Grip { stitch: Stitch, taken_at: Vec2, hand: Vec2, is_lifting: Bool }

// A hem that lies on the fence is over it already, so the hand has to have moved as well.
fn Grip.is_carried_off(self) -> Bool {
  @is_lifting and not pen.contains(@hand) and deeds.is_a_move(@taken_at, @hand)
}

// A button is sewn through two cloths, which can still swing about it.
pub data Button { upper: Stitch, lower: Stitch }

const button_reach: F32 = 4

// The cloths are in order from the floor up.
pub type Fort {
  pub readonly cloths: List<Cloth> = [],
  pub readonly buttons: List<Button> = [],
  pub readonly grip: Grip? = none,
  next_serial: Size = 0,
}
  // With `drape`'s claim, these say that no serial number is ever given out twice.
  claim every cloth in @cloths { cloth.piece().serial < @next_serial }
  claim every method { @next_serial >= old @next_serial }

  // Only draping makes a piece, so no cloth can take on the number of one that was put away.
  claim every method except [drape] {
    every cloth in @cloths {
      any was in old @cloths { was.piece() == cloth.piece() }
    }
  }

pub fn Fort.new() -> Fort { Fort {} }

pub fn Fort.find(self, id: ClothId) -> read Cloth? { @cloths.first_where(cloth => cloth.id == id) }

// It's true even of one that has since been put away.
pub fn Fort.has_draped(self, piece: Piece) -> Bool { piece.serial < @next_serial }

// Lets a new cloth fall from the height `lift`. Returns false if they're all in use.
pub fn Fort.drape(edit self, pattern: Pattern, pose: Pose, lift: F32 = 1) -> Bool {
  claim if result {
    @cloths.last()?.piece().serial == old @next_serial and @next_serial == old @next_serial + 1
  } else {
    @next_serial == old @next_serial
  }

  for id in 0..water.most_cloths {
    if @find(id) is not none { continue }
    var cloth = Cloth { ..Cloth.new(Piece { id, serial: @next_serial }, pattern, pose), lift }
    cloth.keep_inside(1)
    @cloths.push(cloth)
    @next_serial += 1
    return true
  }

  false
}

// A stitch in each cloth that lies over a place, from the top down.
pub fn Fort.stitches_at(self, at: Vec2) -> List<Stitch> {
  @cloths.reversed()
    .filter(cloth => cloth.is_over(at))
    .map(cloth => Stitch { cloth: cloth.id, on_cloth: cloth.pose.to_cloth(at) })
}

fn Fort.position_of(self, id: ClothId) -> Size {
  @cloths.find_where(cloth => cloth.id == id) else panic("a stitch is in a missing cloth")
}

pub fn Fort.place_of(self, stitch: Stitch) -> Vec2 {
  @cloths[@position_of(stitch.cloth)].pose.to_floor(stitch.on_cloth)
}

// ## Buttons

// Snips off the button that's there, or else sews one through the top two cloths. Returns false if
// there's neither.
pub fn Fort.toggle_button(edit self, at: Vec2) -> Bool {
  nearby = @buttons.find_where(button => {
    @is_showing(button) and (@place_of(button.upper) - at).length() < button_reach
  })

  if nearby is some(found) {
    _ = @buttons.remove(found)
    return true
  }

  [upper, lower, ..] = @stitches_at(at) else return false
  @buttons.push(Button { upper, lower })
  true
}

// A button is hidden while some other cloth lies over it.
pub fn Fort.is_showing(self, button: Button) -> Bool {
  at = @place_of(button.upper)
  above = max(@position_of(button.upper.cloth), @position_of(button.lower.cloth)) + 1
  not @cloths[above..].any(cloth => cloth.lies_over(at))
}

// A cloth and all that are buttoned to it, however indirectly.
pub fn Fort.quilt_of(self, id: ClothId) -> List<ClothId> {
  var quilt: List<ClothId> = [id]
  for _ in @cloths {
    for button in @buttons {
      (upper, lower) = (button.upper.cloth, button.lower.cloth)
      if quilt.has(upper) != quilt.has(lower) {
        quilt.push(if quilt.has(upper) { lower } else { upper })
      }
    }
  }

  quilt
}

// The buttons of a twisted quilt can't all close, and their tugging would walk it about the floor
// for good. So they only pull until it has settled.
fn Fort.tighten_buttons(edit self) {
  for button in copy @buttons {
    if @is_settled(button.upper) and @is_settled(button.lower) { continue }
    gap = @place_of(button.upper) - @place_of(button.lower)
    @pull(button.lower, gap * 0.5)
    @pull(button.upper, gap * -0.5)
  }
}

fn Fort.is_settled(self, stitch: Stitch) -> Bool { @cloths[@position_of(stitch.cloth)].unrest == 0 }

// ## The hand

// Takes hold of the top cloth. Returns false if there's only bare floor there.
pub fn Fort.grab(edit self, at: Vec2, is_lifting: Bool) -> Bool {
  stitch = @stitches_at(at).first() else return false
  @grip = Grip { stitch, taken_at: at, hand: at, is_lifting }

  // What's lifted comes down again on top of the rest.
  held = @held()
  if is_lifting { @cloths.sort_by(cloth => held.has(cloth.id)) }
  true
}

pub fn Fort.move_hand(edit self, to: Vec2) {
  if edit @grip is some(grip) { grip.hand = to }
}

// A cloth that has been carried over the fence is put away, and the result lists any such.
pub fn Fort.let_go(edit self) -> List<ClothId> {
  held = @held()
  grip = @grip.take() else return []
  if not grip.is_carried_off() { return [] }

  @cloths.retain(cloth => not held.has(cloth.id))
  @buttons.retain(button => not held.has(button.upper.cloth))
  held
}

// Lets go without putting anything away, wherever the hand is.
pub fn Fort.set_down(edit self) { @grip = none }

pub spec fn Fort.is_emptied(self, other: Fort) -> Bool {
  identical(self, Fort { ..other, grip: none })
}

// The cloths that move with the hand.
pub fn Fort.held(self) -> List<ClothId> {
  grip = @grip else return []
  @quilt_of(grip.stitch.cloth)
}

// Where the spot that she's holding on the cloth is. It trails the hand, and the fence can stop it.
pub fn Fort.held_spot(self) -> Vec2? { @grip.map(grip => @place_of(grip.stitch)) }

// ## Moving

// The hand, the buttons and the fence each have their way in turn, until they've come to terms.
const rounds = 12
const settling_seconds: F32 = 2

pub fn Fort.step(edit self, seconds: F32) {
  held = @held()
  lifted = if @grip?.is_lifting == true { copy held } else { List<ClothId>() }
  for edit cloth in @cloths {
    cloth.unrest = if held.has(cloth.id) {
      settling_seconds
    } else {
      max(cloth.unrest - seconds, 0)
    }
  }

  for _ in 0..rounds {
    if @grip is some(grip) {
      @pull(grip.stitch, (grip.hand - @place_of(grip.stitch)) * (seconds * 30 / rounds))
    }

    @tighten_buttons()
    for edit cloth in @cloths {
      // One that's still floating down drifts gently back over the pen.
      if not lifted.has(cloth.id) {
        cloth.keep_inside(if cloth.lift > 0 { seconds } else { 1 })
      }
    }
  }

  pinch = @held_spot()
  for edit cloth in @cloths {
    if pinch is some(at) and held.has(cloth.id) { cloth.pinch = at }
    cloth.step(lifted.has(cloth.id), seconds)
  }
}

fn Fort.pull(edit self, stitch: Stitch, shift: Vec2) {
  position = @position_of(stitch.cloth)
  @cloths[position].pull(stitch.on_cloth, shift)
}

// ## Shelter

pub fn Fort.covers(self) -> Covers {
  // A cloth never shelters a patch that it doesn't lie over.
  claim every patch in 0..patches.count { @accounts_for(result[patch], patch) }

  var covers: Covers = List.filled(patches.count, Cover {})
  for cloth in reverse @cloths {
    if not cloth.is_down() { continue }
    pen.each_patch(cloth.pose.at - cloth.extent(), cloth.pose.at + cloth.extent(), patch => {
      if cloth.is_over(pen.middle_of(patch)) {
        covers[patch] = Cover { layers: covers[patch].layers + 1, lowest: cloth.id }
      }
    })
  }

  covers
}

pub spec fn Fort.accounts_for(self, cover: Cover, patch: patches.Patch) -> Bool {
  cover.layers == 0 or any cloth in @cloths {
    cloth.id == cover.lowest and cloth.lies_over(pen.middle_of(patch))
  }
}

// The share of the light that gets through.
pub table sheerness(layers: Size) -> F32 {
  0    => 1
  1    => 0.08
  else => 0.01
}
