# The Great Zucchini Exchange

It's August, and every house has too much of one vegetable and a short wish list. Draw closed loops of gifts along the garden paths, and send the baskets. Anyone who's left out finds zucchini piled on the porch.

There's a neighborhood for each day of the month, growing from 6 houses to 16, and there are six series of others to visit.

    stet run --watch    # Serves the page at http://127.0.0.1:8080.
    stet test --scripts # Some of the tests need Chromium, and the scripts need Python too.
    stet prove
    slow/visits.sh      # Judges all 5,994 visits. Run it if the generator or the hints change.
    slow/opening.py     # Times them all in Chromium.

It's written in Stet, whose pages are experimental. It has been tried only in Chromium.

## How to play

- **Draw** by dragging from a house to one that wants its basket, and on round the loop. Or tap the giver and then the receiver, or type their initials.
- **Choose a route** by going over the stone crossings. Arrows may meet at a crossing, but can't share a path or cut through a yard. If you tap or type just the two houses, the arrow takes the route that pushes the fewest arrows aside, and of those the one with the fewest paths. The giver's old arrow and the one that the receiver was getting don't count, and no arrow is ever moved to make room. A drag along a path takes that path.
- **Erase** an arrow by tapping it, or by choosing its giver and pressing Delete. A new arrow replaces any that has its giver, its receiver or one of its paths, and the page says whose gave way. An unwanted gift can be drawn, but it's marked, and its loop won't trade.
- **Hint** shows an arrow to draw next, or one of yours that's in the way.
- **Send the baskets** whenever you like. Leaving nobody out wins that day's ribbon.

A day's address, such as `?day=12`, gives everyone the same puzzle.

## Visits

The calendar offers six series: Small (8 houses), Medium (12) and Large (16), each Gentle or Tricky. Each has neighborhoods numbered 1 to 999, which are played as a day is. A house has one to three wishes, never for its own crop.

These must always hold:

- Every neighborhood that can be visited can be won, has just one answer to who gives to whom, and is of the level that it says.
- Nothing that's done on a visit changes August's puzzles, arrows or ribbons, and nothing that's done anywhere takes a visit's win away.

The other rules:

- **The levels** rest on two ways of ruling out arrows. An *only-choice step* settles a pair when a house has just one neighbor left to give to or get from, and rules out other pairs' arrows that clash with all of its routes. A *look ahead* rules out an arrow that would leave some other house no way to give or to get, and the arrow's own receiver has to be able to give, and its giver to get. Only-choice steps settle every pair of a Gentle neighborhood. They settle at most half of a Tricky one's, and both ways together settle the rest.
- **Choosing a series** opens its lowest number that isn't won, or 1 if all are. After a win, the main button leads to the next that isn't won, going round from 999 to 1, if there is one. A win counts once in its series, and never as a ribbon.
- **During a visit,** the calendar opens with its series in view.
- **An address** such as `?visit=large-tricky-7` gives everyone the same puzzle, in later builds too. It beats a day in the same address. Any other spelling, even `large-tricky-07`, is ignored. With no day or visit, the page opens the one that was last opened.

## What's saved

The browser remembers each day's arrows and best outcome, each visit's win, and the day or visit that was last opened.

- **A visit's arrows** are kept for the 20 visits where the player most recently made a move, even one that left the map empty. An older visit opens empty. August's arrows don't count toward the 20, and are never dropped.
- **A crash** loses nothing that was drawn, erased or won two seconds or more before it. That may take a moment to appear, and an address with no day or visit then goes on to the last one opened. Opening the page saves nothing, so a day or visit that the page is loaded at counts as the last one opened only after a move there.
- **An earlier build's save** carries over by itself. Once this build has saved August, only its best outcomes still count, so its arrows never come back, and a ribbon that's won in an old tab is kept, until a file is loaded. An earlier build doesn't see later progress. The build just before visits shares August's save with this one, and no earlier build can see or change a visit.
- **In a damaged save,** each best outcome, each visit's win, each arrow and the last day or visit opened is kept or dropped on its own. August and the visits each have a text. If one can't be read at all, just that part starts afresh, apart from any outcomes in an earlier build's save. Before it saves over a damaged text, the page copies it to the key `diary.unread` or `travels.unread`, in the storage area where it was found.
- **"Some of your saved progress couldn't be read"** shows above the map until the next move, after a reload too. A move is to draw, erase, clear, undo, redo or send, and not to open a day or a visit, or to ask for a hint. An arrow that can be read, but breaks the map's rules, is left off without that message.

## Carrying progress to another browser

The calendar's **Save to a file** downloads `zucchini-progress.json`, which later builds can load too. It holds each day's arrows and best outcome, the visits' wins, the arrows that are kept for visits, in their order of play, and the day or visit that's open in that tab. **Load from a file** puts that in place of the browser's progress, apart from the visits' wins.

These must always hold:

- Everything that was saved to a file is there after it's loaded.
- Saving to a file, or choosing one that's refused, changes no progress.

The other rules:

- **A visit's win outlasts a load.** The file's wins are added to the browser's, since nothing may take one away. The arrows that won it go, unless the file has them.
- **August becomes just what the file says,** so a ribbon that the file doesn't have is lost, and Undo can't bring it back. A load isn't part of playing a visit, so it does the same while one is open. That goes for the outcomes in an earlier build's save too, though any that an old tab improves afterward count. That save isn't changed, and the key `superseded` has a copy of it as it was at the load.
- **After a load,** the calendar closes, and the page opens the file's day or visit with nothing to undo. Any message about a damaged save goes, and the damaged text is copied as usual. Other tabs follow, each in its own neighborhood, and a load outlasts a crash as a move does.
- **A file is refused whole** if it isn't a saved game, or has any part that can't be read, such as an unknown name or a day that doesn't exist. As in the browser's save, an arrow that can be read, but breaks the map's rules, is just left off.
- **Just after a crash,** saving and loading wait for the progress to come back.

**An open question:** should a load keep the browser's ribbons, as it keeps its visits' wins? It doesn't, since the file is to take the place of the browser's progress, and only a visit's win is promised for good.

## Limits

- There's one save for the whole month and one for all the visits, so two tabs that save at the same instant may lose that instant's change, even in different neighborhoods.
- A visit's puzzle is made as it opens. The slowest, which are in Large Tricky, took up to 1.2 seconds in a desktop's Chromium. None has been timed on a phone.
- It can't be played with a screen reader. Houses, crossings and remarks have words, but the arrows on the map and a hint's route don't.
- After a crash, the progress that comes back replaces any move that was made in the moment before it appeared.

## The rules, and how they're kept

These are proved, for every neighborhood, plan and save. What it means to keep to the paths, to clash and to be wanted is written in rules/rulebook.stet, which calls none of the code.

| Rule | Claims | Where the proof stops |
|-|-|-|
| Each house gives at most one basket and receives at most one, and no path is used twice in either direction. | rules/plan.stet | |
| Every arrow in a plan runs along the paths from one house to another, and through nobody's yard. | rules/plan.stet | Where its line is drawn on the map |
| A plan accepts any such arrow, alone or among several, and it removes just the arrows that have its giver, its receiver or one of its paths. | rules/plan.stet | Which arrows a gesture means |
| Choosing two houses never pushes an arrow off its path when a free route joins them. No route between them pushes fewer arrows aside than the one that's taken, or as few with fewer paths. | rules/stroke.stet | That the route taken keeps to the paths, that the search ends, and that the page's taps and keys use it |
| Erasing removes that house's arrow and no other. | rules/plan.stet | Which arrow a tap is on |
| Drawing a saved plan's arrows on the same neighborhood brings them all back. | rules/plan.stet | The browser's storage, and that the neighborhood is the same |
| The gifts that trade are exactly those in closed loops where every receiver wants what arrives. None is counted twice. | rules/trade.stet | The tally and the baskets that are shown |
| The households left out are exactly those that receive nothing. None is counted twice, and nobody who gives a basket is among them. | rules/trade.stet | The zucchini that are shown |
| Recording an outcome keeps the day's best and changes nothing else. Recording a day's arrows keeps them, and changes no outcome and no other day's arrows. So neither takes a ribbon away. | diary.stet | That the page records the right things, starting from the newest save |
| Adding an earlier save's outcomes gives just the ribbons that either save has, and changes no arrow or the last day opened. | diary.stet | Outcomes short of a ribbon, and which save's arrows the page uses |
| A sound save is read whole, and any other is marked as damaged. A damaged save's entries give just the ribbons that can be read in them. | salvage.stet | Finding the entries in the text, the other parts that are kept, the message and the copy |
| The count of ribbons is at most 31, and is 31 just when every day has one. | diary.stet | That a smaller count is right |
| The next day to win is the next one without a ribbon, going round the end of the month. | diary.stet | The button that leads there |
| In every visit, any two plans that leave nobody out agree on who gives to whom. | puzzles/series.stet, puzzles/answers.stet | That the generator ends |
| Recording a move on a visit takes no win away, and adds that visit's only if it's told that the move won. It keeps that visit's arrows and those of the 19 others with the latest moves, and no more. | travels.stet | That the page records the right things, starting from the newest save, that nothing else changes them, and the counts |
| The next number to win is the series' next that isn't won, going round from 999, and there's none only if all are won. A series opens at its lowest such number, or else at 1. | travels.stet | The buttons that lead there |
| A sound save of visits is read whole, and any other is marked as damaged. A damaged list of wins gives just those that can be read. | salvage.stet | Finding the list in the text, reading one win, the arrows, the message and the copy |
| A file that's saved is never refused. It gives back each day's arrows and best outcome, the visits' arrows in their order, and the day or visit that was open, with no mark of damage. The wins after a load are just the file's and the browser's. | backup.stet | That the page saves the newest progress, stores what's loaded and opens its day or visit, and that later builds read the file |
| Saving to a file stores nothing in the browser, and nor does choosing one that's refused. | views/files.stet, app.stet | Which files are refused, and that the map and Undo stay as they were |
| After a load, an earlier save offers just the outcomes that have changed since. | diary.stet | That the page remembers what they were |
| A hint never suggests an unwanted gift, or one that would replace an arrow if it's drawn by the hint's route, and only asks for an arrow to be erased if it's there. | hints.stet | That there's a hint, that it keeps to the paths, that it helps, and that its reason is true |
| A generated wish list is in the crops' fixed order, whichever wish the solution meets. | puzzles/planting.stet | The order that's shown |

**Every neighborhood has a planted solution that includes all the houses.** That's checked at run time, each time a neighborhood is made, and it's proved that none can exist without passing the check (puzzles/puzzle.stet). That the generator finds one is only tested, for all 31 days and all 5,994 visits.

**Every visit is of the level that it says.** That's checked each time one is made, and isn't proved. The referee agrees on all 5,994.

Everything in the table's last column is only tested, and so are these. The referee (rules/referee.tests) lists every route and every way to win, and shares no code with the game's solver.

- All 31 days have the houses, wishes, paths and places in puzzles/published.txt, both from the generator and on the page.
- Each visit has its size, one answer and its level by the referee, differs from the rest of its series, and is the one that was published (puzzles/published.tests). Its hints are true and win it, from random scribbles, and from an empty map by choosing just their two houses. `stet test` tries numbers 1 to 20 and 999 of each series, and slow/visits.sh all of them.
- Each visit opens within two seconds (slow/opening.py).
- Playing a visit leaves August's sound save as it was. A visit's win outlasts playing it again, playing August, losing its arrows, another tab, an earlier build's tab and a crash (test/crash_on_visit.py).
- Each day has just one answer to who gives to whom, by the referee. Over the month, no place on a wish list is much likelier than another to hold the answer.
- On each day, the referee can reason out who gives to whom without guessing. How hard the routes are to choose isn't judged.
- On each day, from random scribbles of every size, following the hints wins, and the referee agrees with all that they say. An arrow that's told to try another route really is in the way.
- On each day, dragging along any route, or choosing its crossings, draws that arrow. Choosing two houses joins them by one of the referee's best routes, and doing so for each hint wins from an empty map without costing an arrow. That's tested on the rules, and the page's drags, taps and keys on a few days.
- On each day, the solution's arrows can be tapped all along their lines, and a move's remark names every house that it leaves with no arrow. On the first, a touch that isn't finished changes nothing.
- On the first two days, random sessions of drawing, erasing, undoing, sending, reloading and changing the day show the same arrows, tally, zucchini and calendar as a plain model.
- Two tabs keep each other's arrows and ribbons, even if one has missed the other's save, unless both save at the same instant.
- Each kind of move is still there after Chromium is killed two seconds later, and a win comes back even if the page is played and reloaded first (test/crash.py).
- A file goes through Chromium's own download and chooser, even with every day and visit won. A load is still there after Chromium is killed two seconds later, and neither button acts before a crash's progress is back (test/crash_and_files.py). Other tabs follow a load.
- An earlier build's save carries over whole, whether the player first draws, clears, sends or opens a day.
- The buttons fit screens from 320 pixels wide upright, and from 568 on their side, with a mouse or by touch. On phones from 375 pixels wide, the title takes two lines at most, and Close stays in a dialog's top row. At 760 by 360, the buttons are beside the map, and 16 houses span at least 280 pixels of height. On a phone either way up, the calendar opens with a visit's series in view.

## The code

It's all in site/src. Tests and styles are beside the files that they're for, apart from the scripts in test/ and slow/.

| Where | What |
|-|-|
| rules/ | Towns, arrows, plans, strokes, trading and the solver |
| puzzles/ | The generator. Shared addresses and saved arrows depend on it, so a test fails if any day's or visit's puzzle changes |
| chart, point, hints, remarks, neighborhood, diary, travels, salvage, backup | Geometry, advice, words and what's saved, as plain functions |
| game, gestures, commands, address, save | The page's state |
| app, views/ | The markup and the drawings |

Of Stet's ready-made parts, it uses the look, icons, dialog, shortcuts, the file button of uploads and extra/undo. It leaves out extra/zoomable, since a drag on the map draws and the whole map is always in view; toasts, since each move's remark and the message about a damaged save have fixed places that don't cover the map; and tooltips, since the toolbar shows its labels except on small screens, which seldom have a pointer to hover with.
