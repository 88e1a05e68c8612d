// Saving to a file, and loading from one. What a crash leaves is tested in test/crash_and_files.py.
import test_tabs { BrowserTab, TabStorageArea, css, open_tab }
import ../backup { Backup, backup_in }
import ../player { drawn, type_initials }
import ../rules/sample { arrows }

with test_tabs

// Returns the file's text.
fn save_file(tab: BrowserTab) -> Text {
  count = tab.downloads().size
  tab.click(css("h1 + button"))
  tab.click("Save to a file")
  tab.click("Close")
  [file] = tab.downloads()[count..] else panic("there should be one download")
  expect file.name == "zucchini-progress.json"
  file.text()
}

fn read_back(text: Str) -> Backup { backup_in(text) else panic("the file can't be read") }

// Every key that the browser has, and its text.
fn storage_of(tab: BrowserTab) -> List<(Text, Text?)> {
  [TabStorageArea.local, :unsent].flat_map(
    area => tab.stored_keys(area).map(key => ("{area.name}/{key}", tab.stored(area, key)))
  )
}

// It has a ribbon for August 1, and Ada's arrow to Cy on August 2.
const sound_diary =
  `{"entries":[[1,{"fewest_left_out":0}],[2,{"arrows":[{"stops":[0,2]}]}]],"latest_day":2}`

test "saving changes nothing in the browser, whatever it holds" {
  tab = open_tab("/")
  tab.store(each(TabStorageArea.local, :unsent), "diary", each(none, some(sound_diary), "["))
  tab.visit("/?day=5")
  (stored, screen) = (storage_of(tab), tab.screen())
  expect read_back(save_file(tab)).open == :day(5)
  expect storage_of(tab) == stored and tab.screen() == screen
}

test "the file has an earlier build's progress, and any that this tab hasn't heard of" {
  tab = open_tab("/?day=3")
  tab.store(each(TabStorageArea.local, :unsent), "diary", sound_diary, is_heard: false)
  tab.store(:unsent, "travels", `{"won":[{"series":"small_gentle","number":1}]}`, is_heard: false)
  backup = read_back(save_file(tab))
  expect backup.days.get(1)?.fewest_left_out == 0 and backup.days.get(2)?.arrows == arrows("02")
  expect backup.won.size == 1
}

test "the file has a move that the browser had no room for, and Undo still takes it back" {
  tab = open_tab("/?day=2")
  tab.set_storage_full(true)
  type_initials(tab, "ac")
  expect read_back(save_file(tab)).days.get(2)?.arrows == arrows("02")
  tab.click("Undo")
  expect drawn(tab) == ""
}
