import ./commands
import ./game
import ./views/board { Board }
import ./views/prize { Prize }
import ./views/produce { Zucchini }
import ./views/toolbar { Toolbar }

view Page() {
  <div class="page light" on.keydown={commands.press(event)}>
    <header>
      <svg class="logo" viewBox="-36 -28 72 56" aria-hidden="true">
        <g transform="rotate(-30)"><Zucchini/></g>
      </svg>
      <h1>"The Great Zucchini Exchange"</h1>
    </header>
    <main>
      <Board/>
      if game.is_won { <Prize/> }
    </main>
    <Toolbar/>
  </div>
}
