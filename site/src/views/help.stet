// The instructions.
import widgets/shortcuts
import ../commands { commands }
import ../point { svg_points }
import ../rules/town { House }
import ./cottage { Cottage, WishList, garden }
import ./game_dialog { GameDialog }
import ./produce { Basket }

const example = House { name: "Ivy", surplus: :tomato, wishes: [:corn, :eggplant] }

// It's pinned beside the first day's map, when there's room.
pub view Notice() {
  <aside>
    <h2>"It's August again."</h2>
    <Legend/>
    <p>
      "Nobody gives until they're sure of getting, so gifts have to go round in "
      <b>"closed loops"</b> "."
    </p>
    <p>"Anyone who's left out gets zucchini."</p>
  </aside>
}

pub view Help(on.close) {
  <GameDialog class="help" title="How to play" on.close={on.close()}>
    <Legend/>
    <ul>
      <li>
        <b>"Drag from giver to receiver, "</b>
        "and on round the loop. Or tap one and then the other. Tap an arrow to erase it."
      </li>
      <li><b>"One basket each. "</b> "A house gives at most one, and gets at most one."</li>
      <li>
        <b>"Paths are too narrow to share, "</b>
        "but arrows may meet at a stone crossing. Drag over crossings, or tap them, to choose the route."
      </li>
      <li>
        <b>"Only closed loops trade, "</b>
        "and only if every gift in the loop is wanted. You may need several loops."
      </li>
      <li><b>"Anyone left out gets zucchini. "</b> "There's always a way to include everyone."</li>
      <li>
        <b>"The calendar has more neighborhoods to visit. "</b>
        "Each has just one answer to who gives to whom, and you never have to guess."
      </li>
      <li>
        <b>"In a Gentle one, "</b>
        "there's always a house with just one neighbor left to give to, or to get from."
      </li>
      <li>
        <b>"In a Tricky one, "</b>
        "that gets you halfway at most. Then look ahead, and rule out any arrow that would leave some house no way to give, or no way to get."
      </li>
      <li>
        <b>"To carry on in another browser, "</b>
        "choose Save to a file in the calendar, and then Load from a file there. A load keeps your ribbons and wins, and replaces your arrows with the file's."
      </li>
    </ul>
    <details>
      <summary>"Keyboard"</summary>
      <p>
        "Type a giver's initial, and then a receiver's. Or Tab to a house or a crossing, and press Enter. Delete erases that house's arrow."
      </p>
      <shortcuts.Sheet commands={commands}/>
    </details>
  </GameDialog>
}

view Legend() {
  <svg
    viewBox="-146 -78 292 162"
    role="img"
    aria-label="A house has too much of what's in its basket, and wants any one thing in its bubble."
  >
    <Cottage house={example} is_lit={false}/>
    <g transform="translate({svg_points([garden])})"><Basket crop={example.surplus}/></g>
    <WishList wishes={example.wishes} promised={none}/>
    <text x="-100" y="-60">"Too much"</text>
    <text x="-100" y="-42">"of this"</text>
    <path d="M-108-32Q-108-10-85-8M-92-15-85-8-93-3"/>
    <text x="107" y="-8">"Wants"</text>
    <text x="107" y="10">"any one"</text>
    <text x="107" y="28">"of these"</text>
    <path d="M106 38Q100 58 62 56M70 50 62 56 70 62"/>
  </svg>
}
