// Keeps the diary and the travels in the browser.
import json
import page
import storage
import ./backup { Backup }
import ./diary { Diary }
import ./game
import ./hold { Hold }
import ./neighborhood { Neighborhood }
import ./puzzles/august { Day }
import ./puzzles/series { Visit }
import ./rules/arrow { Arrow }
import ./salvage { diary_in, travels_in }
import ./travels { Travels }

// Earlier builds saved here. It stands in until this one has saved, and is never changed.
live earlier =
  storage.slot("diary", Diary {}, from_text: diary_in, on.outside_change: game.follow_save())

// This area outlasts a crash.
live diary_slot = storage.slot(
  "diary",
  @earlier.value,
  area: :unsent,
  from_text: diary_in,
  on.outside_change: follow_diary(),
)

// Visits are saved apart from the diary, where an earlier build's tab would drop them as it saved.
live travels_slot = storage.slot(
  "travels",
  Travels {},
  area: :unsent,
  from_text: travels_in,
  on.outside_change: follow_travels(),
)

// The last build set the earlier save aside here when it loaded a file. It's only read now.
live superseded = storage.slot("superseded", Diary {}, area: :unsent)

var diary_hold = Hold<Diary>.new()
var travels_hold = Hold<Travels>.new()

live own_diary = @diary_hold.held else @diary_slot.value

// An earlier build's tab may still be open, and win a ribbon.
pub live diary = @own_diary
  .with_outcomes_of(@earlier.value)
  .with_outcomes_of(@superseded.value)
  .without_impossible_outcomes()

pub live travels = @travels_hold.held else @travels_slot.value
pub live is_salvaged = @diary.is_salvaged or @travels.is_salvaged

pub live latest: Neighborhood = if @travels.latest is some(visit) {
  :visit(visit)
} else {
  :day(@diary.latest_day)
}

// Takes in any save that this tab hasn't heard of.
pub fn read_again() {
  @earlier.read_again()
  @diary_slot.read_again()
  @travels_slot.read_again()
  @superseded.read_again()
}

pub fn wait_for_recovery() { await until @diary_hold.is_released and @travels_hold.is_released }

task recover {
  // Storage puts back what a crash took before it looks for a file.
  _ = await Storage.get_file("diary")
  read_again()
  if @diary_hold.release() is some(held) { change_diary(it => it = copy held) }
  if @travels_hold.release() is some(held) { change_travels(it => it = copy held) }
}

// Of what's held, only the outcomes and the wins outlast a change from outside.
fn follow_diary() {
  @diary_hold.follow(@diary_slot.value, (saved, held) => saved.with_outcomes_of(held))
  game.follow_save()
}

fn follow_travels() {
  @travels_hold.follow(@travels_slot.value, (saved, held) => saved.with_wins(held.won))
  game.follow_save()
}

pub fn arrows_in(here: Neighborhood) -> List<Arrow> {
  match here {
    :day(day) => @diary.entry(day).arrows
    :visit(visit) => @travels.arrows_in(visit)
  }
}

pub fn note_opened(here: Neighborhood) {
  match here {
    :day(day) => {
      change_diary(it => it.latest_day = day)
      @travels_slot.read_again()
      if @travels.latest is not none { change_travels(it => it.latest = none) }
    }
    :visit(visit) => change_travels(it => it.latest = visit)
  }
}

pub fn note_arrows(here: Neighborhood, arrows: [Arrow]) {
  match here {
    :day(day) => note_move_on_day(day, it => it.note_arrows(day, arrows))
    :visit(visit) => note_move_on_visit(visit, arrows, is_win: false)
  }
}

pub fn note_outcome(here: Neighborhood, arrows: [Arrow], left_out: Size) {
  match here {
    :day(day) => note_move_on_day(day, it => it.note_outcome(day, left_out))
    :visit(visit) => note_move_on_visit(visit, arrows, is_win: left_out == 0)
  }
}

pub fn restore(backup: Backup) {
  read_again()
  loaded = backup.diary(@diary)
  change_diary(it => it = copy loaded)
  change_travels(it => it = backup.travels(it.won))
}

// A move writes to the other save only if it must, since another tab may be writing there.
fn note_move_on_day(day: Day, note: pure fn(edit Diary)) {
  change_diary(it => {
    note(edit it)
    it.latest_day = day
    it.is_salvaged = false
  })

  if @travels.latest is not none or @travels.is_salvaged {
    change_travels(it => {
      it.latest = none
      it.is_salvaged = false
    })
  }
}

fn note_move_on_visit(visit: Visit, arrows: [Arrow], is_win: Bool) {
  change_travels(it => it.note_move(visit, arrows, is_win))
  if @diary.is_salvaged { change_diary(it => it.is_salvaged = false) }
}

fn change_diary(make_change: pure fn(edit Diary)) {
  if @diary_hold.try_change(@diary_slot.value, make_change) { return }
  keep_if_damaged<Diary>(:local, "diary")
  keep_if_damaged<Diary>(:unsent, "diary")
  @diary_slot.change(make_change)
}

fn change_travels(make_change: pure fn(edit Travels)) {
  if @travels_hold.try_change(@travels_slot.value, make_change) { return }
  keep_if_damaged<Travels>(:unsent, "travels")
  @travels_slot.change(make_change)
}

// A slot does this by itself only for a text that it can make nothing of.
fn keep_if_damaged<T: json.Json + Owned>(area: page.StorageArea, key: Str) {
  text = Storage.get(area, key) else return
  if json.try_decode<T>(text) is none { _ = Storage.set(area, "{key}.unread", text) }
}
