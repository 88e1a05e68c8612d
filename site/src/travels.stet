// What's remembered about visits to other neighborhoods.
import json { Json }
import ./puzzles/series { Number, Series, Visit, last_number }
import ./rules/arrow { Arrow }

const most_stays = 20

pub data Stay { visit: Visit, arrows: List<Arrow> }

// `stays` has the visits where the player most recently made a move, newest first. `latest` is none
// if it's a day that was last opened. `is_salvaged` is as in a Diary.
pub data Travels {
  won: Set<Visit> = Set(),
  stays: List<Stay> = [],
  latest: Visit? = none,
  is_salvaged: Bool = false,
}

Stay is Json
Travels is Json

pub fn Travels.arrows_in(self, visit: Visit) -> List<Arrow> {
  @stays.first_where(stay => stay.visit == visit)?.arrows else []
}

pub fn Travels.note_move(edit self, visit: Visit, arrows: [Arrow], is_win: Bool) {
  claim @arrows_in(visit) == arrows and @latest == visit
  claim every other: Visit {
    @won.has(other) == (old @won.has(other) or (is_win and other == visit))
  }

  // The 19 others that had the most recent moves stay as they were, and no older one does.
  spec others = (old @stays).filter(stay => stay.visit != visit)
  claim @stays.size >= 1
    and @stays[0].visit == visit
    and @stays[1..] == others[..min(19, others.size)]

  @stays = [Stay { visit, arrows }] + @stays.filter(stay => stay.visit != visit)
  @stays.truncate(most_stays)
  @latest = visit
  @is_salvaged = false
  if is_win { @won.add(visit) }
}

// A copy that has these wins as well as its own.
pub fn Travels.with_wins(self, more: Set<Visit>) -> Travels {
  claim every visit: Visit {
    result.won.has(visit) == (@won.has(visit) or more.has(visit))
  }

  claim result.stays == @stays and result.latest == @latest and result.is_salvaged == @is_salvaged

  Travels { ..self, won: Set.of(@won.keys() + more.keys()) }
}

pub fn Travels.win_count(self, series: Series) -> Int {
  @won.count(visit => visit.series == series)
}

spec fn numbers_ahead(from: Visit, to: Visit) -> Int {
  if to.number > from.number { to.number - from.number } else { to.number + 999 - from.number }
}

// The series' next number that isn't won, going round from the last to the first if need be.
pub fn Travels.next_to_win(self, after: Visit) -> Visit? {
  claim if result is some(next) { next.series == after.series and not @won.has(next) }
  claim every other: Visit {
    if other.series == after.series and not @won.has(other) {
      result is some(next) and numbers_ahead(after, next) <= numbers_ahead(after, other)
    }
  }

  for ahead in 0..last_number {
    invariant every other: Visit {
      if other.series == after.series and numbers_ahead(after, other) <= ahead { @won.has(other) }
    }

    visit = Visit { series: after.series, number: (after.number + ahead) % last_number + 1 }
    if not @won.has(visit) { return visit }
  }

  none
}

// The series' lowest number that isn't won, or 1 if all are.
pub fn Travels.first_to_win(self, series: Series) -> Visit {
  claim result.series == series and (result.number == 1 or not @won.has(result))
  claim every other: Visit {
    if other.series == series and not @won.has(other) {
      not @won.has(result) and result.number <= other.number
    }
  }

  @next_to_win(Visit { series, number: last_number }) else Visit { series, number: 1 }
}
