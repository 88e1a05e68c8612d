// The player's progress as the page sees it, and what each move records. August's is in the diary,
// and the visits' is in the travels.
import ./backup { Backup }
import ./diary { Diary }
import ./neighborhood { Neighborhood }
import ./older_saves
import ./puzzles/august { Day }
import ./puzzles/series { Visit }
import ./rules/arrow { Arrow }
import ./slots { change_diary, change_travels }

pub live diary = older_saves.adding_outcomes(slots.diary).without_impossible_outcomes()
pub live travels = slots.travels
pub live is_salvaged = @diary.is_salvaged or @travels.is_salvaged

pub live latest: Neighborhood = if @travels.latest is some(visit) {
  :visit(visit)
} else {
  :day(@diary.latest_day)
}

// Takes in any save that this tab hasn't heard of.
pub fn read_again() { slots.read_again() }

// Waits until whatever a crash took is back.
pub fn wait_for_recovery() { await until slots.is_recovered }

pub fn arrows_in(here: Neighborhood) -> List<Arrow> {
  match here {
    :day(day) => @diary.entry(day).arrows
    :visit(visit) => @travels.arrows_in(visit)
  }
}

pub fn note_opened(here: Neighborhood) {
  match here {
    :day(day) => {
      change_diary(it => it.latest_day = day)
      slots.read_travels_again()
      forget_latest_visit()
    }
    :visit(visit) => change_travels(it => it.latest = visit)
  }
}

pub fn note_arrows(here: Neighborhood, arrows: [Arrow]) {
  match here {
    :day(day) => note_move_on_day(day, it => it.note_arrows(day, arrows))
    :visit(visit) => note_move_on_visit(visit, arrows, is_win: false)
  }
}

pub fn note_outcome(here: Neighborhood, arrows: [Arrow], left_out: Size) {
  match here {
    :day(day) => note_move_on_day(day, it => it.note_outcome(day, left_out))
    :visit(visit) => note_move_on_visit(visit, arrows, is_win: left_out == 0)
  }
}

pub fn restore(backup: Backup) {
  read_again()
  loaded = backup.diary(@diary)
  change_diary(it => it = copy loaded)
  change_travels(it => it = backup.travels(it.won))
}

fn note_move_on_day(day: Day, note: pure fn(edit Diary)) {
  change_diary(it => {
    note(edit it)
    it.latest_day = day
    it.is_salvaged = false
  })

  forget_latest_visit()
  end_damage_message()
}

fn note_move_on_visit(visit: Visit, arrows: [Arrow], is_win: Bool) {
  change_travels(it => it.note_move(visit, arrows, is_win))
  end_damage_message()
}

// This and the next write to a save only if they must, since another tab may be writing there.
fn forget_latest_visit() {
  if @travels.latest is not none { change_travels(it => it.latest = none) }
}

fn end_damage_message() {
  if @diary.is_salvaged { change_diary(it => it.is_salvaged = false) }
  if @travels.is_salvaged { change_travels(it => it.is_salvaged = false) }
}
