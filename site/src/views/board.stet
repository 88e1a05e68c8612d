// The map that the game is played on.
import ../chart { Chart }
import ../game
import ../gestures
import ../point { Point }
import ../rules/town { Spot }
import ../rules/trade { trades }
import ./arrows { GiftArrow, HintMark, Trail }
import ./evening { Dusk, TravelingBasket }
import ./ground { Ground }
import ./produce { Basket }
import ./spots { Crossing, Lot }

var is_upright = is_window_upright()

live chart = Chart(game.puzzle, is_upright: @is_upright)

fn is_window_upright() -> Bool {
  (width, height) = Window.size()
  height > width
}

task follow_window {
  loop {
    await Window.wait_for(["resize"])
    @is_upright = is_window_upright()
  }
}

fn point_of(event: PointerEvent) -> Point {
  @chart.point_under(Point(event.x, event.y), event.width, event.height)
}

fn spot_of(event: PointerEvent) -> Spot? { @chart.spot_at(point_of(event)) }

// With no basket in hand, a tap on an arrow erases it.
fn press(event: PointerEvent) {
  if event.button != 0 { return }
  if gestures.stroke is none and @chart.arrow_at(point_of(event), game.plan.arrows) is some(gift) {
    gestures.pointer_down_on_arrow(event.id, gift.giver(), point_of(event))
  } else {
    gestures.pointer_down(event.id, spot_of(event))
  }
}

pub view Board() {
  live trading = trades(gestures.preview)

  <svg
    id="board"
    class.evening={not game.is_planning}
    role="group"
    aria-label="The neighborhood"
    viewBox="{-@chart.width / 2.0} {-@chart.height / 2.0} {@chart.width} {@chart.height}"
    on.pointerdown={press(event)}
    on.pointermove={gestures.pointer_move(event.id, spot_of(event), point_of(event))}
    on.pointerup={gestures.pointer_up(event.id, spot_of(event))}
    on.pointercancel={gestures.cancel()}
  >
    <Ground chart={@chart} paths={game.town.paths}/>
    if not game.is_planning { <Dusk chart={@chart}/> }
    if game.hint is some(hint) { <HintMark hint={hint} chart={@chart}/> }
    for gift in gestures.preview.arrows key gift.giver() {
      <GiftArrow gift={gift} is_trading={@trading.has(gift)} town={game.town} chart={@chart}/>
    }
    if gestures.stroke is some(stroke) {
      <Trail
        stops={stroke.trail}
        pointer={gestures.dragged_to}
        crop={stroke.crop(game.town)}
        chart={@chart}
      />
    }
    for spot, place in @chart.places key spot {
      if game.town.houses.get(spot) is some(house) {
        <Lot
          spot={spot}
          house={house}
          place={place}
          is_trading={@trading.any(gift => gift.giver() == spot)}
        />
      } else {
        <Crossing spot={spot} place={place}/>
      }
    }
    if game.is_planning {
      <BasketInHand/>
    } else {
      for gift in @trading key gift.giver() { <TravelingBasket gift={gift} chart={@chart}/> }
    }
  </svg>
}

// It's held above the pointer, where a finger doesn't hide it.
view BasketInHand() {
  if gestures.dragged_to is some(point)
      and gestures.stroke is some(stroke)
      and not stroke.is_closed() {
    <g transform="translate({point.x} {point.y - 16.0})"><Basket crop={stroke.crop(game.town)}/></g>
  }
}
