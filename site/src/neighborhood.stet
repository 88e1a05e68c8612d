// Which neighborhood is being played, and what it's called.
import json { Json }
import ./puzzles/august { Day, puzzle_for }
import ./puzzles/puzzle { Puzzle }
import ./puzzles/series { Visit }
import ./remarks

pub type Neighborhood = day(Day) | visit(Visit)
Neighborhood is Json

pub fn Neighborhood.title(self) -> Text {
  match self {
    :day(day) => "August {day}"
    :visit(visit) => "{visit.series.label} {visit.number}"
  }
}

pub fn Neighborhood.puzzle(self) -> Puzzle {
  match self {
    :day(day) => puzzle_for(day)
    :visit(visit) => visit.puzzle()
  }
}

pub fn Neighborhood.opening(self) -> Str {
  if self is :day(day) { remarks.opening(day) } else { remarks.goal }
}
