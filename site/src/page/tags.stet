// The labels that follow things about the floor.
import icons { Icon }
import shading { Vec2, vec2 }
import ../draw/drapes
import ../room/louse { Louse }
import ./keyed_hand
import ./notebook { Letter }
import ./play
import ./portrait { Portrait }
import ./report { Shelter }

pub view Tags() {
  <div class="tags">
    for shelter in play.report.shelters { <ClothTag shelter={shelter}/> }
    if play.watched is some(louse) { <LouseTag louse={louse}/> }
    if keyed_hand.place is some(place) { <KeyedHand at={play.viewport.to_window(place)}/> }
  </div>
}

// The notebook has the same name and count for a screen reader.
view ClothTag(shelter: Shelter) {
  cloth =
    play.sitting.room.fort.cloths.first_where(cloth => cloth.piece() == shelter.piece) else return

  if not cloth.is_down() { return }

  hem = play.viewport.to_window(drapes.shown_at(cloth, vec2(0, -cloth.pattern.half_size().y)))
  (to_left, to_right) = play.viewport.room_beside(hem)

  <span
    class="tag"
    aria-hidden="true"
    style.left="{hem.x.round_to(1)}px"
    style.top="{hem.y.round_to(1)}px"
    style.--to-left="{to_left.round_to(1)}px"
    style.--to-right="{to_right.round_to(1)}px"
  >
    <Letter id={shelter.piece.id}/>
    if shelter.name is some(name) { <bdi>{name}</bdi> }
    "{shelter.lodgers}"
  </span>
}

// In pixels, with two lines of words. A card changes sides by this, and not as its words change.
const tallest_card: F32 = 80

view LouseTag(louse: Louse) {
  seen = Portrait.of(louse, play.sitting.room.water)
  at = play.viewport.to_window(louse.at)
  gap = play.viewport.scale() * 6
  (to_left, to_right) = play.viewport.room_beside(at)
  (to_top, to_bottom) = play.viewport.room_above_and_below(at)

  <div
    class="portrait"
    class.above={to_bottom < min(gap + tallest_card, to_top)}
    style.left="{at.x.round_to(1)}px"
    style.top="{at.y.round_to(1)}px"
    style.--gap="{gap.round_to(1)}px"
    style.--to-left="{to_left.round_to(1)}px"
    style.--to-right="{to_right.round_to(1)}px"
    style.--to-top="{to_top.round_to(1)}px"
    style.--to-bottom="{to_bottom.round_to(1)}px"
  >
    <p><strong>{seen.name}</strong>" {seen.doing}."</p>
    <span aria-hidden="true">"Water"</span>
    <meter aria-label="Water" max="100" value={seen.water_percent}></meter>
    <span aria-hidden="true">"Hunger"</span>
    <meter aria-label="Hunger" max="100" value={seen.hunger_percent}></meter>
  </div>
}

view KeyedHand(at: Vec2) {
  <span class="keyed-hand" style.left="{at.x.round_to(1)}px" style.top="{at.y.round_to(1)}px">
    <Icon name={icons.hand}/>
  </span>
}
