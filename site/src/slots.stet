// Where the diary and the travels are stored, and the only two functions that write to them.
import json
import page
import storage
import ./diary { Diary }
import ./game
import ./hold { Hold }
import ./older_saves
import ./salvage { diary_in, travels_in }
import ./travels { Travels }

// This area outlasts a crash.
live diary_slot = storage.slot(
  "diary",
  older_saves.starting_diary,
  area: :unsent,
  from_text: diary_in,
  on.outside_change: follow_diary(),
)

// These are kept apart from the diary, where a tab of a build with no visits would drop them.
live travels_slot = storage.slot(
  "travels",
  Travels {},
  area: :unsent,
  from_text: travels_in,
  on.outside_change: follow_travels(),
)

var diary_hold = Hold<Diary>.new()
var travels_hold = Hold<Travels>.new()

pub live diary = @diary_hold.held else @diary_slot.value
pub live travels = @travels_hold.held else @travels_slot.value
pub live is_recovered = @diary_hold.is_released and @travels_hold.is_released

task recover {
  // Storage puts back what a crash took before it looks for a file.
  _ = await Storage.get_file("diary")
  read_again()
  if @diary_hold.release() is some(held) { change_diary(it => it = copy held) }
  if @travels_hold.release() is some(held) { change_travels(it => it = copy held) }
}

pub fn read_again() {
  older_saves.read_again()
  @diary_slot.read_again()
  read_travels_again()
}

pub fn read_travels_again() { @travels_slot.read_again() }

// Of what's held, only the outcomes and the wins outlast a change from outside.
fn follow_diary() {
  @diary_hold.follow(@diary_slot.value, (saved, held) => saved.with_outcomes_of(held))
  game.follow_save()
}

fn follow_travels() {
  @travels_hold.follow(@travels_slot.value, (saved, held) => saved.with_wins(held.won))
  game.follow_save()
}

pub fn change_diary(make_change: pure fn(edit Diary)) {
  if @diary_hold.try_change(@diary_slot.value, make_change) { return }

  // The diary may have started from the damaged text of an earlier build.
  keep_if_damaged<Diary>(:local, "diary")
  keep_if_damaged<Diary>(:unsent, "diary")
  @diary_slot.change(make_change)
}

pub fn change_travels(make_change: pure fn(edit Travels)) {
  if @travels_hold.try_change(@travels_slot.value, make_change) { return }
  keep_if_damaged<Travels>(:unsent, "travels")
  @travels_slot.change(make_change)
}

// A slot does this by itself only for a text that it can make nothing of.
fn keep_if_damaged<T: json.Json + Owned>(area: page.StorageArea, key: Str) {
  text = Storage.get(area, key) else return
  if json.try_decode<T>(text) is none { _ = Storage.set(area, "{key}.unread", text) }
}
