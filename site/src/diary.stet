// What's remembered between visits.
import json { Json }
import ./puzzles/august { Day, last_day }
import ./rules/arrow { Arrow }

// `fewest_left_out` is none until the day's baskets have been sent.
pub data Entry { arrows: List<Arrow> = [], fewest_left_out: Size? = none }
pub data Diary { entries: Map<Int, Entry> = Map(), latest_day: Day = 1 }

Entry is Json
Diary is Json

pub fn Diary.entry(self, day: Int) -> Entry { @entries.get(day) else Entry {} }

pub fn Diary.note_arrows(edit self, day: Day, arrows: [Arrow]) {
  claim every other: Int {
    @entry(other).fewest_left_out == old @entry(other).fewest_left_out
  }

  @entries.get_or_insert(day, Entry {}).arrows = arrows
  @latest_day = day
}

pub fn Diary.note_outcome(edit self, day: Day, left_out: Size) {
  claim @entry(day).fewest_left_out is some(fewest) and fewest <= left_out

  // Playing again never costs a ribbon.
  claim every other: Int {
    if old @entry(other).fewest_left_out == 0 { @entry(other).fewest_left_out == 0 }
  }

  edit entry = @entries.get_or_insert(day, Entry {})
  entry.fewest_left_out = min(left_out, entry.fewest_left_out else left_out)
}

pub fn Diary.ribbon_count(self) -> Int { @entries.count((_, entry) => entry.fewest_left_out == 0) }

// The next day that has no ribbon yet, going round to the start of the month if need be.
pub fn Diary.next_to_win(self, today: Day) -> Day? {
  later_days = List.filled_by(last_day - 1, i => (today + i) % last_day + 1)
  Day.of(try later_days.first_where(day => @entry(day).fewest_left_out != 0))
}
