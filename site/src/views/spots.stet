// The houses and crossings, as things to pick. The board handles the pointer, and these the keys.
import ../chart { crossing_radius, yard_radius }
import ../game
import ../gestures
import ../point { Point, svg_points }
import ../rules/stroke { Stroke }
import ../rules/town { House, Spot }
import ./cottage { Cottage, WishList, garden }
import ./evening { ZucchiniPile }
import ./produce { Basket }

pub view Lot(spot: Spot, house: House, place: Point, is_trading: Bool) {
  wishes = house.wishes.map(wish => wish.label).join(" or ")

  <SpotButton
    spot={spot}
    place={place}
    label="{house.name} has {house.surplus.label}, and wants {wishes}"
  >
    <circle
      class="yard"
      class.trading={is_trading}
      class.giving={gestures.stroke?.giver() == spot}
      class.eager={gestures.stroke is some(stroke) and is_eager(spot, stroke)}
      r={yard_radius}
    />
    <Cottage house={house} is_lit={not game.is_planning}/>
    if game.is_planning or not is_trading {
      <g class="surplus" transform="translate({svg_points([garden])})">
        <Basket crop={house.surplus}/>
      </g>
    }
    if game.phase != :delivered {
      <WishList wishes={house.wishes} promised={gestures.preview.arrow_to(spot)?.crop(game.town)}/>
    } else if not is_trading {
      <ZucchiniPile/>
    }
  </SpotButton>
}

// Whether this house wants the basket that's in hand, and the stroke could go on to it.
fn is_eager(house: Spot, stroke: Stroke) -> Bool {
  longer = stroke.reaching(house, game.plan) else return false
  longer.gifts.get(stroke.gifts.size)?.is_wanted(game.town) else false
}

pub view Crossing(spot: Spot, place: Point) {
  names = game.town.neighbors(spot).filter_map(next => game.town.houses.get(next)?.name)
  number = spot - game.town.houses.size + 1

  <SpotButton spot={spot} place={place} label="Crossing {number}, by {names.join(", ")}">
    <circle class="crossing" r={crossing_radius}/>
  </SpotButton>
}

view SpotButton(spot: Spot, place: Point, label: Str, children: view()) {
  <g
    id="spot-{spot}"
    class="spot"
    role="button"
    tabindex="0"
    aria-label={label}
    transform="translate({place.x} {place.y})"
    on.keydown.enter={if not event.repeat { gestures.tap(spot) }}
    on.keydown.space.prevent={if not event.repeat { gestures.tap(spot) }}
    on.keydown={if event.key is "Delete" | "Backspace" { game.erase(spot) }}
  >
    children()
  </g>
}
