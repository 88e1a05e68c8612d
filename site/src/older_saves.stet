// What earlier builds saved of August. It's read, and never changed.
import storage
import ./diary { Diary }
import ./game
import ./salvage { diary_in }

// The first builds saved here, where a crash could undo it.
live earlier =
  storage.slot("diary", Diary {}, from_text: diary_in, on.outside_change: game.follow_save())

// One build's loads took ribbons away. It set the earlier diary aside here as it loaded a file.
live superseded = storage.slot("superseded", Diary {}, area: :unsent)

// It stands in until this build has saved a diary of its own.
pub live starting_diary = @earlier.value

// Their outcomes go on counting after that, since an old tab may still be open, and win a ribbon.
pub fn adding_outcomes(own: Diary) -> Diary {
  own.with_outcomes_of(@earlier.value).with_outcomes_of(@superseded.value)
}

pub fn read_again() {
  @earlier.read_again()
  @superseded.read_again()
}
