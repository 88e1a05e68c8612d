// What's added to the map once the baskets have been sent.
import math { pi }
import ../chart { Chart }
import ../game
import ../point { Point, along, svg_points }
import ../rules/arrow { Arrow }
import ./cottage { doorstep, garden }
import ./produce { Basket, Zucchini }

// Each zucchini's place in a pile and its tilt, in the order that they land.
const pile = [
  (-42, 52, 8), (46, 52, 172), (2, 60, -3), (-22, 40, 186), (30, 39, 9), (-44, 30, -16),
  (50, 27, 197), (2, 26, -6), (-16, 12, 168), (26, 11, 14), (4, -3, -20),
]

const firefly_count = 36

pub view TravelingBasket(gift: Arrow, chart: Chart) {
  live route = [chart.places[gift.giver()].plus(garden)]
    + chart.route_line(gift.stops)
    + [chart.places[gift.receiver()].plus(doorstep)]

  // It starts and stops gently, and waddles on the way.
  place = along(@route, (1.0 - (game.journey * pi).cos()) / 2.0)
  tilt = (game.journey * 14.0 * pi).sin() * 9.0

  <g
    id="basket-{gift.giver()}"
    class="traveler"
    transform="translate({svg_points([place])}) rotate({tilt.to_fixed(1)})"
  >
    <Basket crop={gift.crop(game.town)}/>
    if game.phase == :delivered {
      <g transform="translate(-54 -52)">
        <path class="heart" d="M0 16C-30-4-12-26 0-10 12-26 30-4 0 16Z"/>
      </g>
    }
  </g>
}

pub view ZucchiniPile() {
  <g class="pile">
    for i, (x, y, tilt) in pile key i {
      <g class="falling" style.animation-delay="{i * 110}ms">
        <g transform="translate({x} {y}) rotate({tilt})"><Zucchini/></g>
      </g>
    }
  </g>
}

pub view Dusk(chart: Chart) {
  <rect class="dusk" x="-9000" y="-9000" width="18000" height="18000"/>
  for i in 0..firefly_count {
    // Turning by the golden angle spreads them evenly, with no pattern that the eye can see.
    (angle, reach) = (F64(i) * 2.4, (F64(i + 1) / F64(firefly_count)).sqrt() * 0.7)
    <circle
      class="firefly"
      cx={angle.cos() * reach * chart.width}
      cy={angle.sin() * reach * chart.height}
      r="3.5"
      style.animation-delay="{i * -370}ms"
    />
  }
}
