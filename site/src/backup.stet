// The file that carries a player's progress to another browser.
import json { Json }
import ./diary { Diary, Entry }
import ./neighborhood { Neighborhood }
import ./puzzles/august { Day, last_day }
import ./puzzles/series { Visit }
import ./travels { Stay, Travels }

pub const file_name = "zucchini-progress.json"

// No field has a default, so that other JSON can't pass for a game with no progress.
pub data Backup { days: Map<Day, Entry>, won: Set<Visit>, stays: List<Stay>, open: Neighborhood }

Backup is Json { is_saved = true }

pub fn file_text(diary: Diary, travels: Travels, open: Neighborhood) -> Text {
  var days = Map<Day, Entry>()
  for day in 1..=last_day {
    if diary.entries.get(day) is some(entry) { days[day] = entry }
  }

  json.encode(Backup { days, won: travels.won, stays: travels.stays, open })
}

// This is strict, since a misspelled name would otherwise be skipped, along with what it holds.
pub fn backup_in(text: Str) -> Backup? {
  json.decode_strict<Backup>(text) catch _ { none }
}

pub fn Backup.diary(self) -> Diary {
  var diary = Diary {}
  for day, entry in @days { diary.entries[day] = entry }
  diary
}

// Nothing may take a visit's win away, so those that the browser has are kept.
pub fn Backup.travels(self, already_won: Set<Visit>) -> Travels {
  Travels { won: Set.of(already_won.keys() + @won.keys()), stays: @stays }
}
