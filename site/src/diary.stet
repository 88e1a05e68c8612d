// What's remembered between visits.
import json { Json }
import ./puzzles/august { Day }
import ./rules/arrow { Arrow }

// `fewest_left_out` is none until the day's baskets have been sent.
pub data Entry { arrows: List<Arrow> = [], fewest_left_out: Size? = none }
pub data Diary { entries: Map<Int, Entry> = Map(), latest_day: Day = 1 }

Entry is Json
Diary is Json

pub fn Diary.entry(self, day: Int) -> Entry { @entries.get(day) else Entry {} }

pub fn Diary.note_arrows(edit self, day: Day, arrows: [Arrow]) {
  claim every other: Int {
    @entry(other).fewest_left_out == old @entry(other).fewest_left_out
  }

  @entries.get_or_insert(day, Entry {}).arrows = arrows
  @latest_day = day
}

pub fn Diary.note_outcome(edit self, day: Day, left_out: Size) {
  claim @entry(day).fewest_left_out is some(fewest) and fewest <= left_out

  // Playing again never costs a ribbon.
  claim every other: Int {
    if old @entry(other).fewest_left_out == 0 { @entry(other).fewest_left_out == 0 }
  }

  edit entry = @entries.get_or_insert(day, Entry {})
  entry.fewest_left_out = min(left_out, entry.fewest_left_out else left_out)
}

pub fn Diary.ribbon_count(self) -> Int { @entries.count((_, entry) => entry.fewest_left_out == 0) }
