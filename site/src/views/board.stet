// The map that the game is played on.
import ../chart { Chart, yard_radius }
import ../game
import ../rules/town { House, Spot }
import ./cottage { Cottage, WishList }
import ./ground { Ground }
import ./produce { Basket }

var is_upright = is_window_upright()

live chart = Chart(game.puzzle, is_upright: @is_upright)

fn is_window_upright() -> Bool {
  (width, height) = Window.size()
  height > width
}

task follow_window {
  loop {
    await Window.wait_for(["resize"])
    @is_upright = is_window_upright()
  }
}

pub view Board() {
  <svg
    id="board"
    role="group"
    aria-label="The neighborhood"
    viewBox="{-@chart.width / 2.0} {-@chart.height / 2.0} {@chart.width} {@chart.height}"
  >
    <Ground chart={@chart} paths={game.town.paths}/>
    for spot, house in game.town.houses key spot { <Lot spot={spot} house={house}/> }
  </svg>
}

view Lot(spot: Spot, house: House) {
  place = @chart.places[spot]

  <g id="spot-{spot}" class="lot" transform="translate({place.x} {place.y})">
    <circle class="yard" r={yard_radius}/>
    <Cottage house={house}/>
    <g class="surplus" transform="translate(-48 0)"><Basket crop={house.surplus}/></g>
    <WishList wishes={house.wishes}/>
  </g>
}
