# The Great Zucchini Exchange

This is a puzzle game in a web page. It's August, and every house has too much of one vegetable and a short wish list. You draw closed loops of gifts along the garden paths, and send the baskets. Anyone who's left out finds zucchini piled on the porch.

Each day of August has a neighborhood, and they grow from 6 houses to 16. Leaving nobody out wins that day's ribbon. The calendar also has six series of other neighborhoods, which are called visits.

The game is written in Stet, whose pages are experimental. It has been tried only in Chromium.

## Start it, and win August 1

Run this at the top of the project, and open <http://127.0.0.1:8080/?day=1>.

    stet run --watch

Typing a giver's initial and then a receiver's draws an arrow. Type these keys, with no spaces between them.

| Keys | What happens |
|-|-|
| `ae` `ec` `ca` | Ada's carrots go to Eli, Eli's peas to Cy, and Cy's garlic to Ada. The page says "That closes a loop of 3." |
| `bf` `fd` `db` | Ben's corn goes to Fay, Fay's tomatoes to Dot, and Dot's radishes to Ben. The page says "Everyone's in a loop. Send the baskets!" |
| `s` | The baskets go round, you win the ribbon, and the main button says "On to August 2". |

## Rules that must always hold

A day's *outcome* is how many houses were left out when its baskets were sent. Fewer is better, and any outcome is better than none.

1. Each house gives at most one basket and receives at most one, and no path is used twice in either direction. Every arrow runs along the paths from one house to another, and through nobody's yard.
2. The gifts that trade are just those in closed loops where every receiver wants what arrives. The houses that are left out are just those that receive nothing.
3. Every neighborhood can be won. Every visit has just one answer to who gives to whom, and is of the level that it says.
4. From any arrows, following the hints by choosing just their houses wins. That means the giver and the receiver of an arrow to draw, or the giver and Delete for one to erase.
5. Nothing that the player does takes away a ribbon or a visit's win, or makes a day's best outcome worse, within the [limits](#limits).
6. Choosing a day or a series never changes the player's arrows.
7. Nothing that's done in playing a visit changes August's puzzles, arrows or ribbons.
8. Everything that was saved to a file is there after it's loaded, or else a better outcome is.
9. Saving to a file, or choosing one that's refused, changes no progress.

## The other rules

### Playing

- **Draw** by dragging from a house to one that wants its basket, and on round the loop. You can also choose the giver and then the receiver, by tapping them or typing their initials. A new arrow replaces any that has its giver, its receiver or one of its paths, and the page says whose gave way. An unwanted gift can be drawn, but it's marked.
- **Choose a route** by going over the stone crossings, where arrows may meet. A drag along a path takes that path.
- **If you choose just two houses,** the arrow takes the route that pushes the fewest arrows aside, and of those the one with the fewest paths. The giver's old arrow and the one that the receiver was getting don't count, and no arrow is ever moved to make room. But while a hint lights an arrow to draw, its two houses are joined by the lit route.
- **Erase** an arrow by tapping it, or by choosing its giver and pressing Delete.
- **A hint** shows an arrow to draw next, or one of yours that's in the way.
- **Send the baskets** whenever you like. After a win, the main button leads to the next day with no ribbon, or to the series' next number that isn't won, if there is one. It goes round from the last to the first.
- **A double click or tap** that closes the calendar or the help counts once. For about 0.6 seconds, the page ignores a press within 40 pixels of the first. Keys, and presses anywhere else, work at once.
- **An address** such as `?day=12` or `?visit=large-tricky-7` gives everyone the same puzzle, in later builds too. A visit beats a day in the same address, and any other spelling of one, even `large-tricky-07`, is ignored. With neither, the page opens the day or visit that was last opened.

### Visits

- **The series** are Small (8 houses), Medium (12) and Large (16), each Gentle or Tricky. Each has neighborhoods numbered 1 to 999, which are played as a day is. A house has one to three wishes, never for its own crop. A win counts once in its series, and never as a ribbon.
- **The levels** rest on two ways of ruling out arrows. An *only-choice step* settles a pair when a house has just one neighbor left to give to or get from, and rules out other pairs' arrows that clash with all of its routes. A *look ahead* rules out an arrow that would leave some other house no way to give or to get, and the arrow's own receiver has to be able to give, and its giver to get. Only-choice steps settle every pair of a Gentle neighborhood. They settle at most half of a Tricky one's, and both ways together settle the rest.
- **Choosing a series** opens its lowest number that isn't won, or 1 if all are. During a visit, the calendar opens with its series in view.

### Saves

A *move* is to draw, erase, clear, undo, redo or send. Opening a day or a visit isn't one, and nor is asking for a hint.

- **The browser remembers** each day's arrows and best outcome, each visit's win, and the day or visit that was last opened. Opening the page saves nothing, so a day or visit that it's loaded at counts as the last one opened only after a move there. Tabs keep each other's progress, even if one has missed another's save.
- **A visit's arrows** are kept for the 20 visits with the most recent moves, even moves that left the map empty. An older visit opens empty. August's arrows don't count toward the 20, and are never dropped.
- **A crash** loses no move or load that was made two seconds or more before it. The progress may take a moment to come back, and an address with no day or visit then goes on to the last one opened.
- **Until the browser's disk answers,** a moment after the page opens, the game plays but holds its changes, and saving or loading a file waits. If progress comes back in that time, or another tab saves, that takes the place of what's held, apart from any outcome or win.
- **In a damaged save,** each best outcome, each visit's win, each arrow and the last day or visit opened is kept or dropped on its own. August and the visits each have a text, and if one can't be read at all, just that part starts afresh. Before it saves over a damaged text, the page copies it to the key `diary.unread` or `travels.unread`, in the storage area where it was found.
- **"Some of your saved progress couldn't be read"** then shows above the map until the next move or load, after a reload too.
- **Two things aren't damage,** in a save or a file, and get no message. An arrow that can be read, but breaks the map's rules, is left off, and an outcome with more left out than the day has houses counts as none. But a number too large to read, of 17 digits or so, is damage.

### Files

- **Save to a file,** in the calendar, downloads `zucchini-progress.json`, which later builds can load too. It holds each day's arrows and best outcome, the visits' wins, the visits' kept arrows in their order of play, and the day or visit that's open in that tab.
- **Load from a file** adds the file's wins to the browser's, and gives each day the better of the two best outcomes. All of the arrows become just the file's, even those that won a visit, and even August's while a visit is open.
- **After a load,** the calendar closes, and the page opens the file's day or visit with nothing to undo. Other tabs follow, each in its own neighborhood.
- **A file is refused whole** if it isn't a saved game, or has any damage, such as an unknown name or a day that doesn't exist.

### What earlier builds saved

- **The first builds** kept August in plain local storage, where a crash could undo it. That save carries over by itself. Once this build has saved August, the old arrows never come back, and the old build doesn't see later progress. The old best outcomes always count, even if the newer save can't be read, so a ribbon that's won in an old tab is kept.
- **The next build** moved August's save to where it is now, and so shares it with this one. It had no visits, and neither it nor the first builds can see or change one.
- **The build that added files** let a load take ribbons away, and set the first builds' outcomes aside under the key `superseded` as it did. Those outcomes count again.

## Limits

- **Two tabs that save at the same instant** may lose that instant's change, even a ribbon or a win, and even in different neighborhoods.
- **A misspelled name in the browser's save** isn't noticed as damage. It's skipped with no message, along with any ribbons or wins that it held.
- **Whatever is still held when the page is left** is dropped, even a win. Holding lasts about a tenth of a second, or for as long as a slow disk takes to answer.
- **A tab that still runs the build that added files** can still take ribbons away by loading one.
- **A visit can be slow to open on a slow device,** since its puzzle is made as it opens. The slowest, which are in Large Tricky, took up to 1.4 seconds in a desktop's Chromium. With the processor slowed four and six times, number 384 took 3.8 and 5.9. None has been timed on a phone.
- **The game can't be played with a screen reader.** Houses, crossings and remarks have words, but the arrows on the map and a hint's route don't.

## What's proved

A proof holds for every neighborhood, set of arrows and save, but covers just the functions that work out an answer. **That the page gives them the right things, shows their answers and gets them safely into storage is only tested.** What it means to keep to the paths, to clash and to be wanted is written in rules/rulebook.stet, which calls none of the code.

| This is proved | Where | This is only tested |
|-|-|-|
| Rule 1 holds. Any arrow that keeps to the paths can be drawn, alone or among several, and replaces just the arrows that it should. Erasing removes that house's arrow and no other. Drawing saved arrows on the same neighborhood brings them all back. | rules/plan.stet | Tests cover which arrows a drag or a tap means, and that the neighborhood is the same. |
| Rule 2 holds. No gift or house is counted twice, and nobody who gives a basket is left out. | rules/trade.stet | |
| Two chosen houses get the lit route if it's theirs. Otherwise no route is better than the one they get, so no arrow is pushed off its path when a route is free. | rules/stroke.stet | Tests cover that the route keeps to the paths, that the search ends, and that the page passes on its hint. |
| A hint never suggests an unwanted gift, or asks to erase an arrow that isn't there. Drawing its route replaces no arrow. | hints.stet | Tests cover rule 4, that a hint keeps to the paths, and that its reason is true. |
| Each visit has at most one answer to who gives to whom. A wish list is always in the same order of crops, whichever wish the solution meets. | puzzles/series.stet, answers.stet, planting.stet | |
| Recording a day's arrows keeps them, and recording an outcome keeps the better one. Neither takes a ribbon away or changes another day. The next day to win is the right one. The count of ribbons is at most 31, and is 31 just when every day has one. | diary.stet | Tests cover that a smaller count is right. |
| Recording a move on a visit takes no win away, adds one only if the page says that the move won, and keeps the right 20 visits' arrows. The next number to win, and the one that a series opens at, are the right ones. | travels.stet | Tests cover each series' count, and that nothing else takes a win away. |
| Taking in an earlier build's outcomes gives each day the better one, and changes no arrow or the last day opened. Dropping the impossible outcomes drops no other, and no arrow. | diary.stet | Tests cover which save's arrows are used, each day's count of houses, and that every save and file is held to it. |
| A save that can be read whole is used as it is, and any other is marked as damaged, within the [limits](#limits). Of the days and visits that are found in a damaged save, just the ribbons and wins that can be read are kept. | salvage.stet | Tests cover finding them, reading a visit's name, the other parts that are kept, and the copy of the text. |
| A file that this build saves can always be read back, with all that it should hold and no mark of damage. A load gives just the wins, outcomes and days' arrows that it should, so it keeps rules 5 and 8. | backup.stet | Tests cover that the first files still load, and that all of the browser's outcomes are found. |
| No text is written to the browser's storage but by the two functions that hold a change after a crash. | app.stet | Tests cover that they hold it for long enough. |
| Making a file stores nothing, and reading one stores nothing unless it has been read whole. | views/files.stet, app.stet | Tests cover which files are refused, and the rest of rule 9. |

**Two parts of rule 3 are checked each time that a neighborhood is made.** One is that it has a planted solution with all of the houses, and it's proved that none can exist without passing that check (puzzles/puzzle.stet). The other is a visit's level. That the generator always finds such a neighborhood is only tested, for all 31 days and all 5,994 visits.

## What's only tested

Every other rule above is only tested, and so are these.

- **The puzzles are the ones that were published,** both from the generator and on the page (puzzles/published.tests). Each visit differs from the rest of its series, and opens within two seconds on a desktop. Over the month, no place on a wish list is much likelier than another to hold the answer.
- **A referee finds** just one answer for each day and visit, and agrees with each visit's level and with all that the hints say from random scribbles. It lists every route and every way to win, and shares no code with the game's solver (rules/referee.tests). It can reason out each day's pairs without guessing, but doesn't judge how hard the routes are.
- **Every route of every day can be drawn,** by dragging or by choosing its crossings, and the solution's arrows can be tapped all along their lines. Even with no route lit, choosing each hint's two houses wins from an empty map without costing an arrow. Those tests are of the rules, and the page's drags, taps and keys are tried on a few days. A touch that isn't finished changes nothing.
- **Random sessions agree with a plain model** on the first two days, through every kind of move, reloads and files (session.tests).
- **The buttons fit** screens from 320 pixels wide upright, and from 568 on their side, with a mouse or by touch. On phones from 375 pixels wide, the title takes two lines at most, and Close stays in a dialog's top row. At 760 by 360, the buttons are beside the map, and 16 houses span at least 280 pixels of height.
- **The words on every button** that can be pressed have a contrast of at least 4.5 to 1, and don't touch its sides, in light mode and dark.

## Working on it

    stet prove          # Proves the claims.
    stet test --scripts # Runs the tests, which need Chromium and Python.
    slow/visits.sh      # Judges every visit. Run it if the generator or the hints change.
    slow/opening.py     # Times every visit in Chromium.

`stet test` tries only numbers 1 to 20 and 999 of each series. The code is in site/src, with its tests and styles beside it.

| Where | What |
|-|-|
| rules/ | These are the towns, arrows, plans of arrows, strokes, trading and the solver. |
| puzzles/ | This is the generator. Addresses and saved arrows depend on it, so a test fails if any puzzle changes. |
| chart, point, hints, remarks, neighborhood | These plain functions give the geometry, the advice and the words. |
| diary, travels, backup, salvage | The diary is August's progress, the travels are the visits', and a backup is a file. Salvage reads a damaged save. |
| save, slots, hold, older_saves | These record moves, store them, hold them after a crash, and read what earlier builds saved. |
| game, gestures, commands, address | These are the rest of the page's state. |
| app, views/ | These are the markup and the drawings. A new dialog should be a `GameDialog`. |

The page tests share the helpers in player.tests. What a page test can't show goes in a script in test/, where browser.py drives Chromium and player.py plays the game.

| Script | What it checks |
|-|-|
| crash.py | Moves and wins outlast a crash. |
| recovery.py, recovery_at_random.py | Playing before a crash's progress is back costs none of it. |
| holding.py | Held changes are saved, merged or dropped as they should be. |
| files.py | Real files, up to the largest, are saved and loaded, across crashes too. |
| blocked_storage.py | The game plays when the browser refuses its storage. |
| double_click.py | A double click on "On to August 2" counts once. |
| legible.py | The buttons' words can be read. |

Of Stet's ready-made parts, the game uses the look, icons, dialog, shortcuts, the file button of uploads and extra/undo. It leaves out extra/zoomable, since a drag on the map draws and the whole map is always in view. It leaves out toasts, since its messages have fixed places that don't cover the map. It leaves out tooltips, since the toolbar shows its labels except on small screens, which seldom have a pointer to hover with.
