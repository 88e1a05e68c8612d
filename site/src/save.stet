// Keeps the diary in the browser. Nothing is written until the player acts, since what a crash has
// taken comes back only a moment after the page opens.
import json
import page
import storage
import ./diary { Diary }
import ./game
import ./puzzles/august { Day }
import ./rules/arrow { Arrow }
import ./salvage { diary_in }

fn from_text(text: Str) -> Diary? { diary_in(text) }

// Earlier builds saved here. It stands in until this one has saved, and is never changed.
live earlier =
  storage.slot("diary", Diary {}, from_text: from_text, on.outside_change: game.follow_save())

// This area outlasts a crash.
live current = storage.slot(
  "diary",
  @earlier.value,
  area: :unsent,
  from_text: from_text,
  on.outside_change: game.follow_save(),
)

// An earlier build's tab may still be open, and win a ribbon.
pub live progress = @current.value.with_outcomes_of(@earlier.value)

// Takes in any save that this tab hasn't heard of.
pub fn read_again() {
  @earlier.read_again()
  @current.read_again()
}

// Waits until what a crash took has been put back, which Storage does before it looks for a file.
pub fn wait_for_recovery() { _ = await Storage.get_file("diary") }

pub fn note_day(day: Day) { change(it => it.latest_day = day) }

pub fn note_arrows(day: Day, arrows: [Arrow]) {
  change(it => {
    it.note_arrows(day, arrows)
    it.is_salvaged = false
  })
}

pub fn note_outcome(day: Day, left_out: Size) {
  change(it => {
    it.note_outcome(day, left_out)
    it.is_salvaged = false
  })
}

fn change(make_change: pure fn(edit Diary)) {
  keep_if_damaged(:local)
  keep_if_damaged(:unsent)
  @current.change(make_change)
}

// A slot does this by itself only for a text that it can make nothing of.
fn keep_if_damaged(area: page.StorageArea) {
  text = Storage.get(area, "diary") else return
  if json.try_decode<Diary>(text) is none { _ = Storage.set(area, "diary.unread", text) }
}
