// What's pinned to the floor: each cloth's tag, a watched woodlouse's card and the keyboard's hand.
import icons { Icon }
import shading { Vec2, vec2 }
import ../draw/drapes
import ../room/louse { Louse }
import ./card { Card }
import ./keyed_hand
import ./notebook { Letter }
import ./play
import ./report { Shelter }

pub view Pins() {
  <div class="pins">
    for shelter in play.report.shelters { <ClothTag shelter={shelter}/> }
    if play.watched is some(louse) { <LouseCard louse={louse}/> }
    if keyed_hand.place is some(place) {
      <Pin on_floor={place} class="keyed-hand"><Icon name={icons.hand}/></Pin>
    }
  </div>
}

// Its style can use the distances to the stage's edges, to keep it between the panels.
view Pin(on_floor: Vec2, children: view(), ...div) {
  at = play.viewport.to_window(on_floor)
  margins = play.viewport.margins(at)

  <div
    style.left="{at.x.round_to(1)}px"
    style.top="{at.y.round_to(1)}px"
    style.--to-left="{margins.left.round_to(1)}px"
    style.--to-right="{margins.right.round_to(1)}px"
    style.--to-top="{margins.top.round_to(1)}px"
    style.--to-bottom="{margins.bottom.round_to(1)}px"
    ...
  >
    children()
  </div>
}

// The notebook has the same name and count for a screen reader.
view ClothTag(shelter: Shelter) {
  cloth =
    play.sitting.room.fort.cloths.first_where(cloth => cloth.piece() == shelter.piece) else return

  if not cloth.is_down() { return }

  hem = drapes.shown_at(cloth, vec2(0, -cloth.pattern.half_size().y))

  <Pin on_floor={hem} class="tag" aria-hidden="true">
    <Letter id={shelter.piece.id}/>
    if shelter.name is some(name) { <bdi>{name}</bdi> }
    "{shelter.lodgers}"
  </Pin>
}

// In pixels, with two lines of words. A card changes sides by this, and not as its words change.
const tallest_card: F32 = 80

view LouseCard(louse: Louse) {
  card = Card.of(louse, play.sitting.room.water)
  gap = play.viewport.scale() * 6
  margins = play.viewport.margins(play.viewport.to_window(louse.at))

  <Pin
    on_floor={louse.at}
    class="louse-card"
    class.above={margins.bottom < min(gap + tallest_card, margins.top)}
    style.--gap="{gap.round_to(1)}px"
  >
    <p><strong>{card.name}</strong>" {card.doing}."</p>
    <span aria-hidden="true">"Water"</span>
    <meter aria-label="Water" max="100" value={card.water_percent}></meter>
    <span aria-hidden="true">"Hunger"</span>
    <meter aria-label="Hunger" max="100" value={card.hunger_percent}></meter>
  </Pin>
}
