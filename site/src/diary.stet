// What's remembered about August.
import json { Json }
import ./puzzles/august { Day, house_count, last_day }
import ./rules/arrow { Arrow }

// `fewest_left_out` is none until the day's baskets have been sent.
pub data Entry { arrows: List<Arrow> = [], fewest_left_out: Size? = none }

// `entries` is keyed by Int, so that an entry for a day that isn't in August is just ignored. With
// Day, it would make the save count as damaged. `is_salvaged` is true from when some of a save
// can't be read until the player's next move.
pub data Diary { entries: Map<Int, Entry> = Map(), latest_day: Day = 1, is_salvaged: Bool = false }

Entry is Json
Diary is Json

pub fn Diary.entry(self, day: Int) -> Entry {
  claim match @entries.get(day) {
    some(saved) => result == saved
    none => result.arrows.is_empty() and result.fewest_left_out is none
  }

  @entries.get(day) else Entry {}
}

pub fn Diary.note_arrows(edit self, day: Day, arrows: [Arrow]) {
  claim @entries.get(day)?.arrows == arrows and @latest_day == day
  claim every other: Int {
    other == day or @entries.get(other) == old @entries.get(other)
  }

  claim every other: Int {
    @entry(other).fewest_left_out == old @entry(other).fewest_left_out
  }

  @entries.get_or_insert(day, Entry {}).arrows = arrows
  @latest_day = day
}

// Fewer left out is better, and any outcome beats none.
pub spec fn better(one: Size?, other: Size?) -> Size? {
  if one is some(count) and (other is none or (other is some(more) and count <= more)) {
    one
  } else {
    other
  }
}

pub fn Diary.note_outcome(edit self, day: Day, left_out: Size) {
  claim @entry(day).fewest_left_out == better(old @entry(day).fewest_left_out, left_out)

  // Nothing else changes.
  claim @entry(day).arrows == old @entry(day).arrows and @latest_day == old @latest_day
  claim @is_salvaged == old @is_salvaged
  claim every other: Int {
    other == day or @entries.get(other) == old @entries.get(other)
  }

  edit entry = @entries.get_or_insert(day, Entry {})
  entry.fewest_left_out = min(left_out, entry.fewest_left_out else left_out)
}

// A copy that has the better of the two diaries' outcomes for each day.
pub fn Diary.with_outcomes_of(self, other: Diary) -> Diary {
  claim every day in 1..=31 {
    result.entry(day).fewest_left_out
      == better(@entry(day).fewest_left_out, other.entry(day).fewest_left_out)
  }

  // Nothing else of the other's comes with them.
  claim every day in 1..=31 { result.entry(day).arrows == @entry(day).arrows }
  claim result.latest_day == @latest_day and result.is_salvaged == @is_salvaged

  var diary = copy self
  for day in 1..=last_day {
    invariant every it in 1..=31 {
      diary.entry(it).fewest_left_out == better(
        @entry(it).fewest_left_out,
        if it < day { other.entry(it).fewest_left_out } else { none },
      )
    }

    if other.entry(day).fewest_left_out is some(left_out) { diary.note_outcome(day, left_out) }
  }

  diary
}

// A copy with no outcome that leaves out more than its day's houses, as an edited save may.
pub fn Diary.without_impossible_outcomes(self) -> Diary {
  claim every day: Day {
    if @entry(day).fewest_left_out is some(count) and count > house_count(day) {
      result.entry(day) == Entry { arrows: @entry(day).arrows }
    } else {
      result.entry(day) == @entry(day)
    }
  }

  // No ribbon is lost.
  claim every day: Day {
    if @entry(day).fewest_left_out == 0 { result.entry(day).fewest_left_out == 0 }
  }

  claim result.latest_day == @latest_day and result.is_salvaged == @is_salvaged

  var diary = copy self
  for day in 1..=last_day {
    invariant every it: Day {
      if it < day and @entry(it).fewest_left_out is some(count) and count > house_count(it) {
        diary.entry(it) == Entry { arrows: @entry(it).arrows }
      } else {
        diary.entry(it) == @entry(it)
      }
    }

    if @entry(day).fewest_left_out is some(count) and count > house_count(day) {
      diary.entries[day] = Entry { arrows: @entry(day).arrows }
    }
  }

  diary
}

pub fn Diary.ribbon_count(self) -> Int {
  // The calendar calls the month won when this is 31.
  claim 0 <= result <= 31
  claim (result == 31) == (every day in 1..=31 { @entry(day).fewest_left_out == 0 })

  List.filled_by(last_day, i => i + 1).count(day => @entry(day).fewest_left_out == 0)
}

spec fn days_ahead(today: Int, day: Int) -> Int {
  if day > today { day - today } else { day + 31 - today }
}

// The next day that has no ribbon yet, going round to the start of the month if need be.
pub fn Diary.next_to_win(self, today: Day) -> Day? {
  claim if result is some(next) { next != today and @entry(next).fewest_left_out != 0 }
  claim every day in 1..=31 {
    if day != today and @entry(day).fewest_left_out != 0 {
      result is some(next) and days_ahead(today, next) <= days_ahead(today, day)
    }
  }

  later_days = List.filled_by(last_day - 1, i => (today + i) % last_day + 1)
  prove every day in 1..=31 {
    day == today or later_days[days_ahead(today, day) - 1] == day
  }

  Day.of(try later_days.first_where(day => @entry(day).fewest_left_out != 0))
}
