# The Great Zucchini Exchange

It's August, and every house has too much of one vegetable and a short wish list. Draw closed loops of gifts along the garden paths, and send the baskets. Anyone who's left out finds zucchini piled on the porch.

There's a neighborhood for each day of the month, growing from 6 houses to 16, and there are six series of others to visit.

    stet run --watch    # Serves the page at http://127.0.0.1:8080.
    stet test --scripts # Some of the tests need Chromium, and the scripts need Python too.
    stet prove
    slow/visits.sh      # Judges all 5,994 visits. Run it if the generator or the hints change.
    slow/opening.py     # Times them all in Chromium.

It's written in Stet, whose pages are experimental. It has been tried only in Chromium.

## How to play

- **Draw** by dragging from a house to one that wants its basket, and on round the loop. Or tap the giver and then the receiver, or type their initials.
- **Choose a route** by going over the stone crossings. Arrows may meet at a crossing, but can't share a path or cut through a yard. If you tap or type just the two houses, the arrow takes the route that pushes the fewest arrows aside, and of those the one with the fewest paths. The giver's old arrow and the one that the receiver was getting don't count, and no arrow is ever moved to make room. The one exception is after a hint, while it lights an arrow to draw: its two houses are then joined by the lit route. A drag along a path takes that path.
- **Erase** an arrow by tapping it, or by choosing its giver and pressing Delete. A new arrow replaces any that has its giver, its receiver or one of its paths, and the page says whose gave way. An unwanted gift can be drawn, but it's marked, and its loop won't trade.
- **Hint** shows an arrow to draw next, or one of yours that's in the way, which you then erase.
- **Send the baskets** whenever you like. Leaving nobody out wins that day's ribbon.

A double click or tap that closes the calendar or the help counts once: for about 0.6 seconds, the page ignores a press within 40 pixels of the first. Keys, and presses anywhere else, work at once.

A day's address, such as `?day=12`, gives everyone the same puzzle.

These must always hold:

- Nothing that the player does, a load included, takes away a ribbon or a visit's win, or makes a day's best outcome worse, within the [limits](#limits) below.
- Choosing a day or a series never changes the player's arrows.
- From any arrows, following the hints by choosing just their houses wins. That's the giver and the receiver of an arrow to draw, or the giver and Delete for one to erase.

## Visits

The calendar offers six series: Small (8 houses), Medium (12) and Large (16), each Gentle or Tricky. Each has neighborhoods numbered 1 to 999, which are played as a day is. A house has one to three wishes, never for its own crop.

These must always hold:

- Every neighborhood that can be visited can be won, has just one answer to who gives to whom, and is of the level that it says.
- Nothing that's done on a visit changes August's puzzles, arrows or ribbons.

The other rules:

- **The levels** rest on two ways of ruling out arrows. An *only-choice step* settles a pair when a house has just one neighbor left to give to or get from, and rules out other pairs' arrows that clash with all of its routes. A *look ahead* rules out an arrow that would leave some other house no way to give or to get, and the arrow's own receiver has to be able to give, and its giver to get. Only-choice steps settle every pair of a Gentle neighborhood. They settle at most half of a Tricky one's, and both ways together settle the rest.
- **Choosing a series** opens its lowest number that isn't won, or 1 if all are. After a win, the main button leads to the next that isn't won, going round from 999 to 1, if there is one. A win counts once in its series, and never as a ribbon.
- **During a visit,** the calendar opens with its series in view.
- **An address** such as `?visit=large-tricky-7` gives everyone the same puzzle, in later builds too. It beats a day in the same address. Any other spelling, even `large-tricky-07`, is ignored. With no day or visit, the page opens the one that was last opened.

## What's saved

The browser remembers each day's arrows and best outcome, each visit's win, and the day or visit that was last opened.

- **A visit's arrows** are kept for the 20 visits where the player most recently made a move, even one that left the map empty. An older visit opens empty. August's arrows don't count toward the 20, and are never dropped.
- **A crash** loses nothing that was drawn, erased or won two seconds or more before it. That may take a moment to appear, and an address with no day or visit then goes on to the last one opened. Opening the page saves nothing, so a day or visit that the page is loaded at counts as the last one opened only after a move there.
- **Until the browser's disk answers,** a moment after the page opens, the game plays but its saving is held off. If progress comes back in that time, or another tab saves, that takes the place of what was done meanwhile, apart from any outcome or win. Whatever is still held when the page is left is dropped.
- **An earlier build's save** carries over by itself. Once this build has saved August, only its best outcomes still count, so its arrows never come back, and a ribbon that's won in an old tab is kept. An earlier build doesn't see later progress. The build just before visits shares August's save with this one, and no earlier build can see or change a visit.
- **In a damaged save,** each best outcome, each visit's win, each arrow and the last day or visit opened is kept or dropped on its own, but see Limits for a misspelled name. August and the visits each have a text. If one can't be read at all, just that part starts afresh, apart from any outcomes in an earlier build's save. Before it saves over a damaged text, the page copies it to the key `diary.unread` or `travels.unread`, in the storage area where it was found.
- **An outcome with more left out than the day has houses** counts as none, with no message, in a save or a file. A number too large to read, of 17 digits or so, is damage like any other.
- **"Some of your saved progress couldn't be read"** shows above the map until the next move, after a reload too. A move is to draw, erase, clear, undo, redo or send, and not to open a day or a visit, or to ask for a hint. An arrow that can be read, but breaks the map's rules, is left off without that message.

## Carrying progress to another browser

The calendar's **Save to a file** downloads `zucchini-progress.json`, which later builds can load too. It holds each day's arrows and best outcome, the visits' wins, the arrows that are kept for visits, in their order of play, and the day or visit that's open in that tab. **Load from a file** puts its arrows in place of the browser's, and keeps the browser's ribbons and wins.

These must always hold:

- Everything that was saved to a file is there after it's loaded, or else a better outcome is.
- Saving to a file, or choosing one that's refused, changes no progress.

The other rules:

- **A visit's win outlasts a load.** The file's wins are added to the browser's, so none is lost. The arrows that won it go, unless the file has them.
- **Each day gets the better of the file's best outcome and the browser's.** Fewer left out is better, and any outcome beats none. The browser's include an earlier build's, even those that the last build set aside when it loaded a file, under the key `superseded`.
- **The arrows become just the file's,** and Undo can't bring the others back. A load isn't part of playing a visit, so it replaces August's arrows even while one is open.
- **After a load,** the calendar closes, and the page opens the file's day or visit with nothing to undo. Any message about a damaged save goes, and the damaged text is copied as usual. Other tabs follow, each in its own neighborhood, and a load outlasts a crash as a move does.
- **A file is refused whole** if it isn't a saved game, or has any part that can't be read, such as an unknown name or a day that doesn't exist. As in the browser's save, an arrow that can be read, but breaks the map's rules, is just left off.
- **Just after a crash,** saving and loading wait for the progress to come back.

## Limits

- **Two tabs that save at the same instant** may lose that instant's change, even a ribbon or a win, and even in different neighborhoods. There's one save for the whole month and one for all the visits.
- **A misspelled name in the browser's save** isn't noticed as damage. It's skipped with no message, along with any ribbons or wins that it held. In a file, it's refused.
- **A visit can be slow to open on a slow device,** since its puzzle is made as it opens. The slowest, which are in Large Tricky, took up to 1.4 seconds in a desktop's Chromium. With the processor slowed four and six times, number 384 took 3.8 and 5.9. None has been timed on a phone.
- **A win that's still held when the page is left** isn't saved. That lasts about a tenth of a second after the page opens, or for as long as a slow disk takes to answer.
- **A tab that still runs the last build** keeps its old ways, so a load there can take ribbons away.
- **It can't be played with a screen reader.** Houses, crossings and remarks have words, but the arrows on the map and a hint's route don't.

## The rules, and how they're kept

The rules in these tables are proved, for every neighborhood, plan and save. A plan is the set of arrows on a map. What it means to keep to the paths, to clash and to be wanted is written in rules/rulebook.stet, which calls none of the code.

The proofs cover the functions that work out each answer. **That the page gives them the right things, shows their answers and gets them safely into the browser's storage is only tested.** So is whatever is in a table's last column.

| Playing | Claims | Only tested |
|-|-|-|
| Each house gives at most one basket and receives at most one, and no path is used twice in either direction. | rules/plan.stet | |
| Every arrow runs along the paths from one house to another, and through nobody's yard. | rules/plan.stet | |
| Any such arrow can be drawn, alone or among several. It removes just the arrows that have its giver, its receiver or one of its paths. | rules/plan.stet | Which arrows a gesture means |
| Choosing a lit arrow's two houses gives just that arrow. | rules/stroke.stet | That the page passes on the hint that it shows |
| Choosing any other two houses never pushes an arrow off its path when a free route joins them. No other route pushes fewer arrows aside, or as few with fewer paths. | rules/stroke.stet | That the route taken keeps to the paths, and that the search ends |
| Erasing removes that house's arrow and no other. | rules/plan.stet | Which arrow a tap is on |
| The gifts that trade are exactly those in closed loops where every receiver wants what arrives. None is counted twice. | rules/trade.stet | |
| The households left out are exactly those that receive nothing. None is counted twice, and nobody who gives a basket is among them. | rules/trade.stet | |
| A hint never suggests an unwanted gift, or asks to erase an arrow that isn't there. Drawing it by the route that it shows replaces no arrow. | hints.stet | That there's a hint, that it keeps to the paths, that it helps, and that its reason is true |
| In every visit, any two plans that leave nobody out agree on who gives to whom. | puzzles/series.stet, puzzles/answers.stet | That the generator ends |
| A wish list is always in the same order of crops, whichever wish the solution meets. | puzzles/planting.stet | |

| Progress | Claims | Only tested |
|-|-|-|
| Recording a day's outcome keeps the better of it and the best so far. Recording a day's arrows keeps them. Neither takes a ribbon away, or changes another day. | diary.stet | |
| The count of ribbons is at most 31, and is 31 just when every day has one. | diary.stet | That a smaller count is right |
| The next day to win is the next one without a ribbon, going round the end of the month. | diary.stet | |
| Recording a move on a visit takes no win away, and adds one only if the page says that the move won. Arrows are kept for that visit and the 19 others with the latest moves, and no more. | travels.stet | That nothing else takes a win away, and each series' count |
| The next number to win is the series' next that isn't won, going round from 999, and there's none only if all are won. A series opens at its lowest number that isn't won, or else at 1. | travels.stet | |

| Saves and files | Claims | Only tested |
|-|-|-|
| Drawing a saved plan's arrows on the same neighborhood brings them all back. | rules/plan.stet | That the neighborhood is the same |
| Carrying over an earlier build's outcomes gives each day the better of the two saves', and changes no arrow or the last day opened. | diary.stet | Which save's arrows are used |
| Dropping the outcomes that leave out more than a day's houses drops no other outcome, and no arrow. | diary.stet | Each day's count of houses, and that every save and file is held to it |
| A save that can be read whole is used as it is, and any other is marked as damaged. A misspelled name isn't noticed: it's skipped, along with any wins that it held. | salvage.stet | The copy of the damaged text |
| Of the days and visits that are found in a damaged save, just the ribbons and wins that can be read are kept. | salvage.stet | Finding them in the text, reading a visit's name, and the other parts that are kept |
| A file that this build saves can always be read back. It gives each day's arrows and best outcome, the visits' arrows in their order, and the day or visit that was open, with no mark of damage. | backup.stet | That later builds can read it |
| A load takes no win away, and makes no day's outcome worse. Each day has the better of the file's outcome and the browser's, and just the file's arrows. The visits' wins are just the file's and the browser's. | backup.stet | That all of the browser's outcomes are found |
| No text is written to the browser's storage but by the two functions that hold a change after a crash. | app.stet | That they hold it for long enough |
| Making a file stores nothing in the browser. Reading one stores nothing unless it has been read whole. | views/files.stet, app.stet | Which files are refused, that the calendar stores nothing after a refusal, and that the map and Undo stay as they were |

**Every neighborhood has a planted solution that includes all the houses.** That's checked at run time, each time a neighborhood is made, and it's proved that none can exist without passing the check (puzzles/puzzle.stet). That the generator finds one is only tested, for all 31 days and all 5,994 visits.

**Every visit is of the level that it says.** That's checked each time one is made, and isn't proved. The referee agrees on all 5,994.

These are only tested too. The referee (rules/referee.tests) lists every route and every way to win, and shares no code with the game's solver.

- All 31 days have the houses, wishes, paths and places in puzzles/published.txt, both from the generator and on the page.
- Each visit has its size, one answer and its level by the referee, differs from the rest of its series, and is the one that was published (puzzles/published.tests). Its hints are true, and win it from random scribbles when they're drawn by choosing just their two houses. `stet test` tries numbers 1 to 20 and 999 of each series, and slow/visits.sh all of them.
- Each visit opens within two seconds on a desktop (slow/opening.py).
- Playing a visit leaves August's sound save as it was. A visit's win outlasts playing it again, playing August, losing its arrows, another tab, an earlier build's tab and a crash (test/crash.py).
- Each day has just one answer to who gives to whom, by the referee. Over the month, no place on a wish list is much likelier than another to hold the answer.
- On each day, the referee can reason out who gives to whom without guessing. How hard the routes are to choose isn't judged.
- On each day, from random scribbles of every size, following the hints wins, with each arrow drawn by choosing just its two houses, and the referee agrees with all that they say. An arrow that's told to try another route really is in the way.
- On each day, dragging along any route, or choosing its crossings, draws that arrow. Choosing two houses joins them by one of the referee's best routes, and doing so for each hint wins from an empty map without costing an arrow. That's tested on the rules, and the page's drags, taps and keys on a few days.
- On each day, the solution's arrows can be tapped all along their lines, and a move's remark names every house that it leaves with no arrow. On the first, a touch that isn't finished changes nothing.
- On the first two days, random sessions of drawing, erasing, undoing, sending, reloading, changing the day, and saving and loading a file show the same arrows, tally, zucchini and calendar as a plain model.
- Two tabs keep each other's arrows and ribbons, even if one has missed the other's save, unless both save at the same instant.
- Each kind of move is still there after Chromium is killed two seconds later. That's in test/crash.py. Every arrow, outcome and win comes back, whatever keys, buttons, days and series are chosen while waiting (test/recovery.py, test/recovery_at_random.py). Held moves are saved when a slow disk answers, and the game plays with storage blocked (test/holding.py, test/blocked_storage.py).
- A file goes through Chromium's own download and chooser, even with every day and visit won. A load is still there after Chromium is killed two seconds later, and neither button acts before a crash's progress is back (test/files.py). Other tabs follow a load.
- An earlier build's save carries over whole, whether the player first draws, clears, sends or opens a day.
- A second click or tap on whatever closed the calendar or the help changes nothing, up to 0.4 seconds later.
- The words on every button that can be pressed have a contrast of at least 4.5 to 1, and don't touch its sides, in light mode and dark (test/legible.py).
- The buttons fit screens from 320 pixels wide upright, and from 568 on their side, with a mouse or by touch. On phones from 375 pixels wide, the title takes two lines at most, and Close stays in a dialog's top row. At 760 by 360, the buttons are beside the map, and 16 houses span at least 280 pixels of height. On a phone either way up, the calendar opens with a visit's series in view.

## The code

It's all in site/src. Tests and styles are beside the files that they're for, apart from the scripts in test/ and slow/.

| Where | What |
|-|-|
| rules/ | Towns, arrows, plans, strokes, trading and the solver |
| puzzles/ | The generator. Shared addresses and saved arrows depend on it, so a test fails if any day's or visit's puzzle changes |
| chart, point, hints, remarks, neighborhood, diary, travels, salvage, backup | Geometry, advice, words and what's saved, as plain functions |
| game, gestures, commands, address, save | The page's state |
| app, views/ | The markup and the drawings |

Of Stet's ready-made parts, it uses the look, icons, dialog, shortcuts, the file button of uploads and extra/undo. It leaves out extra/zoomable, since a drag on the map draws and the whole map is always in view; toasts, since each move's remark and the message about a damaged save have fixed places that don't cover the map; and tooltips, since the toolbar shows its labels except on small screens, which seldom have a pointer to hover with.
