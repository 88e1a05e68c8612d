// What a crash has taken comes back only a moment after the page opens, and not at all if it has
// been written over. So until then, changes to a save are made to a copy, which is held here.

// `held` stands in for the save, from the first change until the release.
pub type Hold<T> { pub readonly held: T?, pub readonly is_released: Bool }

pub fn Hold.new<T>() -> Hold<T> { Hold { held: none, is_released: false } }

// Returns false after the release, when it's for the caller to save the change.
pub fn Hold.try_change<T: Copy + Owned>(edit self, saved: T, make_change: pure fn(edit T)) -> Bool {
  if @is_released { return false }
  var changed = @held.take() else copy saved
  make_change(edit changed)
  @held = changed
  true
}

// When the save changes from outside, what's held began from one that's out of date. `merge` is
// given the new save and what's held, and returns what to hold instead.
pub fn Hold.follow<T: Owned>(edit self, saved: T, merge: pure fn(T, T) -> T) {
  if @held.take() is some(held) { @held = merge(saved, held) }
}

// Returns what was held, for the caller to save.
pub fn Hold.release<T>(edit self) -> T? {
  @is_released = true
  @held.take()
}
