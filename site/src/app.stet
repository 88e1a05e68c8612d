import icons { Icon }
import ./commands
import ./game
import ./views/board { Board }
import ./views/calendar { Calendar }
import ./views/prize { Prize }
import ./views/produce { Zucchini }
import ./views/toolbar { Toolbar }

view Page() {
  var shows_calendar = false

  <div class="page light" on.keydown={commands.press(event)}>
    <header>
      <svg class="logo" viewBox="-36 -28 72 56" aria-hidden="true">
        <g transform="rotate(-30)"><Zucchini/></g>
      </svg>
      <h1>"The Great Zucchini Exchange"</h1>
      <button on.click={@shows_calendar = true}>
        <Icon name={icons.calendar_days}/>"August {game.day}"
      </button>
    </header>
    <main>
      <Board/>
      if game.is_won { <Prize/> }
    </main>
    <Toolbar/>
    if @shows_calendar { <Calendar on.close={@shows_calendar = false}/> }
  </div>
}
