// The Great Zucchini Exchange: draw closed loops of garden gifts, so that nobody gets zucchini.
import icons { Icon }
import ./backup { backup_in }
import ./commands
import ./game
import ./save
import ./slots
import ./views/board { Board }
import ./views/calendar { Calendar }
import ./views/help { Help, Notice }
import ./views/prize { Prize }
import ./views/produce { Zucchini }
import ./views/shield { Shield }
import ./views/toolbar { Toolbar }

// Only a file that has been read whole takes the place of any progress.
claim before game.carry_on_from(backup) { backup_in returned some(backup) }

// These two hold a change until what a crash took is back, so nothing else may store one.
claim never uses Storage.set except [slots.change_diary, slots.change_travels]

type Popup = calendar | help

var popup: Popup? = none

view Page() {
  <div class="page light" on.keydown={commands.press(event)}>
    <div class="top">
      <Header/>
      if save.is_salvaged {
        <p class="damage" role="alert">"Some of your saved progress couldn't be read."</p>
      }
    </div>
    <main class.first-day={game.here == :day(1)}>
      <Board/>
      if game.here == :day(1) and game.is_planning { <Notice/> }
      if game.is_won { <Prize/> }
    </main>
    <Toolbar/>
    <Shield/>
    if @popup == :calendar { <Calendar on.close={@popup = none}/> }
    if @popup == :help { <Help on.close={@popup = none}/> }
  </div>
}

view Header() {
  <header>
    <svg class="logo" viewBox="-36 -28 72 56" aria-hidden="true">
      <g transform="rotate(-30)"><Zucchini/></g>
    </svg>
    <h1>"The Great Zucchini Exchange"</h1>
    <button class.visiting={game.here is :visit(_)} on.click={@popup = :calendar}>
      <Icon name={icons.calendar_days}/>{game.here.title()}
    </button>
    <button class="ghost icon" aria-label="How to play" on.click={@popup = :help}>
      <Icon name={icons.circle_question_mark}/>
    </button>
  </header>
}
