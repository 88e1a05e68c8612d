// The file that carries a player's progress to another browser.
import json { Json }
import ./diary { Diary, Entry, better }
import ./neighborhood { Neighborhood }
import ./puzzles/august { Day, last_day }
import ./puzzles/series { Visit }
import ./travels { Stay, Travels }

pub const file_name = "zucchini-progress.json"

// No field has a default, so that other JSON can't pass for a game with no progress. Unlike a
// Diary's entries, `days` is keyed by Day, so that a file with any other day is refused.
pub data Backup { days: Map<Day, Entry>, won: Set<Visit>, stays: List<Stay>, open: Neighborhood }

Backup is Json { is_saved = true }

pub fn file_text(diary: Diary, travels: Travels, open: Neighborhood) -> Text {
  // The file is never refused, and it has everything.
  claim backup_in(result) is some(backup)
    and (every day in 1..=31 { backup.days.get(day) == diary.entries.get(day) })
    and backup.won == travels.won
    and backup.stays == travels.stays
    and backup.open == open

  // Only August's days are copied, since any other in the diary would get the file refused.
  var days = Map<Day, Entry>()
  for day in 1..=last_day {
    invariant every it in 1..=31 {
      days.get(it) == if it < day { diary.entries.get(it) } else { none }
    }

    if diary.entries.get(day) is some(entry) { days[day] = entry }
  }

  json.encode(Backup { days, won: travels.won, stays: travels.stays, open })
}

// This is strict, since a misspelled name would otherwise be skipped, along with what it holds.
pub fn backup_in(text: Str) -> Backup? {
  json.decode_strict<Backup>(text) catch _ { none }
}

// The arrows are the file's, and each day's outcome is the better of the file's and the browser's.
pub fn Backup.diary(self, browser: Diary) -> Diary {
  claim every day in 1..=31 {
    result.entry(day).arrows == (@days.get(day)?.arrows else [])
      and result.entry(day).fewest_left_out
        == better(@days.get(day)?.fewest_left_out, browser.entry(day).fewest_left_out)
  }

  claim not result.is_salvaged

  // A Map that's keyed by Day can't stand for one that's keyed by Int, so this copies each entry.
  var diary = Diary {}
  for day, entry in @days { diary.entries[day] = entry }
  prove every day in 1..=31 { diary.entries.get(day) == @days.get(day) }
  diary.with_outcomes_of(browser)
}

// Nothing may take a visit's win away, so those that the browser has are kept.
pub fn Backup.travels(self, take already_won: Set<Visit>) -> Travels {
  claim every visit: Visit {
    result.won.has(visit) == (already_won.has(visit) or @won.has(visit))
  }

  claim result.stays == @stays and not result.is_salvaged

  Travels { won: already_won, stays: @stays }.with_wins(@won)
}

// This doesn't use `better`, so that a slip there can't hide a load that makes an outcome worse.
spec fn is_no_worse(now: Entry, before: Entry) -> Bool {
  if before.fewest_left_out is some(most) { now.fewest_left_out is some(count) and count <= most }
}

// `diary` and `travels` are what the browser that loads the file had.
pub proof fn a_load_takes_no_outcome_or_win_away(backup: Backup, diary: Diary, travels: Travels) {
  claim every day in 1..=31 {
    is_no_worse(backup.diary(diary).entry(day), diary.entry(day))
  }

  claim every visit in travels.won { backup.travels(travels.won).won.has(visit) }
}

// `other_diary` and `other_travels` are what the browser that loads the file had.
pub proof fn all_that_is_saved_is_there_after_a_load(
  diary: Diary,
  travels: Travels,
  open: Neighborhood,
  other_diary: Diary,
  other_travels: Travels,
) {
  claim backup_in(file_text(diary, travels, open)) is some(backup)
    and (every day in 1..=31 {
      backup.diary(other_diary).entry(day).arrows == diary.entry(day).arrows
        and is_no_worse(backup.diary(other_diary).entry(day), diary.entry(day))
    })
    and (every visit: Visit {
      backup.travels(other_travels.won).arrows_in(visit) == travels.arrows_in(visit)
        and (if travels.won.has(visit) { backup.travels(other_travels.won).won.has(visit) })
    })
}
