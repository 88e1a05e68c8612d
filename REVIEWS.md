# Reviews

The ticket that followed these two reviews mended their three bugs, and settled their five questions. README.md says what holds today.

## 2027-01-08, of d703278

One bug was found. All of this was seen in the built page, in Chromium.

### Bug: playing just after a crash destroys the wins that the crash took

**Input.**
1. In a new browser, open `?visit=small-gentle-1`, send the baskets, and wait seven seconds.
2. Reload, and win it. The calendar says "1 won". Five seconds later, kill the browser.
3. Start it at the same address. As soon as the map shows, before its eight arrows come back, type A, B.

**The right answer** is the eight arrows and "1 won". README.md says that a crash loses nothing won two seconds before it, that "the progress that comes back replaces any move that was made in the moment before it appeared", and that "nothing that's done anywhere takes a visit's win away".

**The program** keeps just Ada's arrow to Ben, and says "0 won", with no message. The win never comes back, even after a reload. That happened five times in five. With no move in step 3, or a later one, the win is kept.

- August 1's ribbon and six arrows are lost in the same way (five times in five).
- So is the visit's win if step 3 is at `?day=2`, with A, C (twice in two). It's still gone after a restart.
- The moment lasts about 0.1 seconds here, and 0.3 or more with the processor slowed six times. Those runs used plain key presses, and changed nothing in the page or its storage.
- With `SLOW_DISK` from test/browser.py, it can be done at leisure: act, and then call `resume()` without leaving the page. Then just choosing August 3 in the calendar with the mouse, which isn't a move, loses the visit's win. The ribbons and wins of a file that was loaded before the crash can be lost too.

### For the owner to decide

1. **Should a load keep the browser's ribbons, or ask first?** Save to a file, win August 1, and load the file. The ribbon is gone, with no Undo and no copy. The ticket asks for that, and README.md has the question.
2. **Should a hint say when its route matters?** On August 28, type E, H, and then follow each hint by typing its two houses. The twelfth is "Only Fay can still take Ada's tomatoes." A, F takes another route than the one that's lit, the next hint says "try another route", and those two repeat without end. Of 200 random starts on each day, 15 ended in such a circle, all on August 28. README.md promises a win by this way of playing only from an empty map.
3. **Should a misspelled name in the browser's save count as damage?** Change `"won"` to `"wom"` in `travels`, and every visit's win goes. Change `"fewest_left_out"` in `diary`, and that ribbon goes. There's no message, and the next move copies the text to a key that ends in `.replaced`, and not `.unread`. A file with an unknown name is refused. It took an edit by hand to bring this about.
4. **May two tabs that save at the same instant cost a visit's win?** One tab sent a winning plan as another sent the baskets on another visit, and the win was lost eight times in eight. With 0.1 seconds between them, none of four was. README.md gives this as a limit, but also says that nothing takes a win away.

### What else was tried

- **Files:** 34 odd ones, including a byte-order mark, CRLF, the same text twice, one game inside a list, repeated days and wins, huge numbers, deep nesting and 600 MB of text. Each was loaded, or was refused with nothing stored. A played game that was loaded in a second browser and saved again gave the same bytes. Back after a load, and blocked storage, were fine.
- **Crashes:** just after closing, leaving or reloading the tab; several in a row; with the clock set back; and after a load, with a second tab or an earlier build's save. Nothing was lost. A tab that was frozen at the very instant of a move, and killed later, lost that move, but not if it had 0.05 seconds.
- **Play:** three days and five visits won by dragging along the hints, by mouse or by touch; double clicks and double taps on the buttons after a win; and keys pressed behind the calendar.
- **The calendar** opens with each series in view at 760 by 360, 568 by 320 and 320 by 600.
- **slow/visits.sh** passes on all 5,994 visits.

Nothing was tried on a real phone, or outside Chromium.

## 2027-01-08, a second review, of 45439b7

Two more bugs were found, both smaller than the one above. The code hasn't changed since that review, so its bug and its questions stand. All of this was seen in the built page, in Chromium.

### Bug: a double click in the calendar can erase an arrow

**Input.**
1. In a new browser, at 1280 by 720, open `?day=6` and type B, D.
2. Choose August 1 in the calendar.
3. Open the calendar again, and double-click the middle of August 6's button.

**The right answer** is August 6 with Ben's arrow, as after a single click. The player only chose a day, and README.md says that opening one isn't a move. A double click on "On to August 2" or "Back to the plan" already counts just once.

**The program** opens August 6 with an empty map, says "Ben's arrow is erased.", and saves that. Undo is offered, but after a reload the arrow is gone for good. That happened five times in five, with 0.08 to 0.4 seconds between the clicks.

- A double tap does it too, five times in five: on a touch screen at 390 by 800, use `?day=11` and D, I.
- With every day solved, it took an arrow from 5 of the 31 days at the first size, and from 6 at the second.
- The series' buttons do it too. At 1280 by 720, with number 1's answer drawn but not sent, Small Gentle, Small Tricky and Medium Tricky each lost an arrow.

### Bug: the button that dismisses "Your changes couldn't be saved" can barely be read

**Input.** With the site's storage blocked or full, open `?day=2` and draw Ada's arrow to Cy.

**The right answer** is a notice whose button can be read, since it lies over the game's own buttons. At 390 by 700, it covers Undo, Redo, Clear, Hint and the words of Send the baskets.

**The program** draws "Dismiss" in near white on cream (#fcfaf6 on #f1e6c3, a contrast of 1.2 to 1). The button works, and the message itself is clear.

### For the owner to decide

5. **May a visit take several seconds to open on a slow device?** Large Tricky 384 is the slowest, at 1.2 seconds in slow/opening.py. With the processor slowed four and six times, it took 3.8 and 5.9 seconds. README.md promises two seconds, and says that no phone was timed.

### What else was tried

- **The rules, against a separate model:** 1,240 random drags, taps, typed pairs, erasures, undos and redos over all 31 days, by mouse and by touch, at four sizes. The arrows and the tally always agreed, and so did each day's reloaded plan and outcome. No hint took over 0.02 seconds.
- **Hints on visits:** from 600 random starts on 120 visits, typing each hint's two houses always won, with none of question 2's circles.
- **Three real earlier builds** (0db7326, acdccea and bfcbc9c), each left open in a tab beside this one, through moves in both, a load and a crash. Nothing was lost, and no old arrow came back.
- **Storage:** full, cleared under an open tab, without its IndexedDB copy, and damaged before a crash. Also quitting straight after a move, and Back to a cached page after another tab had played. Each did as README.md says, or gave the notice above.
- **Files** that were renamed, with another ending or none, were loaded. A picture and a folder were refused.
- **Input and looks:** Caps Lock, the order of Tab, letting go outside the window, turning the screen or sending in the middle of a drag, a scrolled window, dark mode and forced colors.
- **slow/opening.py** passes on all 5,994 visits.

Nothing was tried on a real phone, or outside Chromium.
