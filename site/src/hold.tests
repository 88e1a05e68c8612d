// The page's use of a Hold is tested in test/holding.py and test/recovery.py.

test "changes build on each other until the release, and none is held after it" {
  var hold = Hold<Text>.new()
  expect hold.try_change("saved", it => it.add(" 1"))
    and hold.try_change("saved", it => it.add(" 2"))
  expect hold.release() == "saved 1 2"
  expect not hold.try_change("saved", it => it.add(" 3")) and hold.held is none
}

test "a change from outside is merged with what's held, and makes nothing held by itself" {
  var hold = Hold<Text>.new()
  hold.follow("new", (saved, held) => "{saved}, {held}")
  expect hold.held is none
  expect hold.try_change("saved", it => it.add(" 1"))
  hold.follow("new", (saved, held) => "{saved}, {held}")
  expect hold.release() == "new, saved 1"
}
