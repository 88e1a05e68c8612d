// Drawings of finished arrows, and of the one that's being drawn.
import ../chart { Chart }
import ../hints { Hint }
import ../point { Point, at_end_of, shortened, svg_points }
import ../rules/arrow { Arrow }
import ../rules/crops { Crop }
import ../rules/town { Spot, Town }

pub view GiftArrow(gift: Arrow, is_trading: Bool, town: Town, chart: Chart) {
  line = chart.route_line(gift.stops)

  // The shaft stops short, so that it doesn't show past the point of the head.
  shaft = svg_points(shortened(line, 22.0))

  <g
    id="gift-{gift.giver()}"
    class="gift"
    class.trading={is_trading}
    class.unwanted={not gift.is_wanted(town)}
    data-stops={stops_of(gift)}
    color={gift.crop(town).color}
  >
    <polyline class="outline" points={shaft}/>
    <polyline class="shaft" points={shaft}/>
    if is_trading { <polyline class="beads" points={shaft}/> }
    <g class="head" transform={at_end_of(line)}>
      <path class="point" d="M0 0-32-18-27 0-32 18Z"/>
      if not gift.is_wanted(town) {
        <circle class="refusal" cx="-50" r="14"/>
        <path class="refusal" d="M-55-5-45 5M-45-5-55 5"/>
      }
    </g>
  </g>
}

// It runs along the paths as far as it has got, and from there straight to the pointer.
pub view Trail(stops: [Spot], pointer: Point?, crop: Crop, chart: Chart) {
  settled = chart.route_line(stops) + [chart.places[stops[stops.size - 1]]]
  end = pointer else settled[settled.size - 1]

  <g class="trail" color={crop.color}>
    <polyline class="outline" points={svg_points(settled + [end])}/>
    <polyline class="shaft" points={svg_points(settled + [end])}/>
  </g>
}

// It lights up the paths of an arrow to draw, or of one to erase.
pub view HintMark(hint: Hint, chart: Chart) {
  line = chart.route_line(hint.arrow.stops)

  <g class="hint {hint.advice.name}" data-stops={stops_of(hint.arrow)}>
    <polyline class="glow" points={svg_points(line)}/>
    if hint.advice == :draw {
      <polyline class="sketch" points={svg_points(line)} stroke-dasharray="2 12"/>
      <path class="sketch" d="M-22-12-5 0-22 12" transform={at_end_of(line)}/>
    }
  </g>
}

fn stops_of(arrow: Arrow) -> Text { arrow.stops.map(stop => "{stop}").join("-") }
