// The month's neighborhoods and the series to visit, and how each has gone.
import ../address
import ../game
import ../puzzles/august { Day, last_day, recipe_for }
import ../puzzles/series { Series }
import ../save
import ./files { FileButtons }
import ./game_dialog { GameDialog }
import ./prize { Ribbon }
import ./produce { Zucchini }

pub view Calendar(on.close) {
  <GameDialog class="calendar" title="August" on.close={on.close()}>
    view summary() { <p>"{save.diary.ribbon_count()} of {last_day} ribbons"</p> }
    <div class="month">
      for day in 1..=last_day {
        <DayButton
          day={day}
          on.choose={
            address.go_to(:day(day))
            on.close()
          }
        />
      }
    </div>
    if save.diary.ribbon_count() == last_day {
      <p>"A whole August, and not one zucchini. Come September, it'll be apples."</p>
    } else {
      <p>"Pick any day. The neighborhoods grow as the month goes on."</p>
    }
    <h3>"Visit another neighborhood"</h3>
    <div class="all-series">
      for series in Series.all {
        <SeriesButton
          series={series}
          on.choose={
            save.read_again()
            address.go_to(:visit(save.travels.first_to_win(series)))
            on.close()
          }
        />
      }
    </div>
    <h3>"Carry your progress to another browser"</h3>
    <FileButtons on.load={on.close()}/>
  </GameDialog>
}

view SeriesButton(series: Series, on.choose) {
  count = "{save.travels.win_count(series)} won"
  is_current = game.here is :visit(visit) and visit.series == series

  <button
    class="plain series"
    aria-label="{series.label}, {count}"
    aria-current={if is_current { "true" }}
    autofocus={is_current}
    on.click={on.choose()}
  >
    <b>{series.label}</b>
    <small>{count}</small>
  </button>
}

view DayButton(day: Day, on.choose) {
  left_out = save.diary.entry(day).fewest_left_out
  outcome = match left_out {
    none => "not sent yet"
    some(0) => "ribbon won"
    some(count) => "{count} left out"
  }

  <button
    class="plain day"
    aria-label="August {day}, {outcome}"
    aria-current={if game.here == :day(day) { "date" }}
    autofocus={game.here == :day(day)}
    on.click={on.choose()}
  >
    <b>"{day}"</b>
    <span class="mark">
      if left_out == 0 {
        <Ribbon/>
      } else if left_out is some(count) {
        <svg viewBox="-30 -30 60 60" aria-hidden="true">
          <g transform="rotate(-45)"><Zucchini/></g>
        </svg>
        "{count}"
      } else {
        <Thumbnail rows={recipe_for(day).rows}/>
      }
    </span>
  </button>
}

// A dot for each lot shows how large a neighborhood is.
view Thumbnail(rows: [Int]) {
  <svg viewBox="-8 -5 16 10" aria-hidden="true">
    for row, width in rows key row {
      for i in 0..width {
        <circle
          cx={2 * i + 1 - width}
          cy={F64(2 * row + 1 - rows.size) * 0.87}
          r="0.8"
          fill="#a9cf7a"
        />
      }
    }
  </svg>
}
