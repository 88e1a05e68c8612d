# The Great Zucchini Exchange

It's August, and every house has too much of one vegetable and a short wish list. Draw closed loops of gifts along the garden paths, and send the baskets. Anyone who's left out finds zucchini piled on the porch.

There's a neighborhood for each day of the month, growing from 6 houses to 16.

    stet run --watch    # Serves the page at http://127.0.0.1:8080.
    stet test           # Some of the tests need Chromium.
    stet prove

It's written in Stet, whose pages are experimental. It has been tried only in Chromium, and not with a screen reader.

## How to play

- **Draw** by dragging from a house to one that wants its basket, and on round the loop. Or tap the giver and then the receiver, or type their initials.
- **Choose a route** by going over the stone crossings. Arrows may meet at a crossing, but can't share a path or cut through a yard.
- **Erase** an arrow by tapping it. A new arrow replaces any that has its giver, its receiver or one of its paths. An unwanted gift can be drawn, but it's marked, and its loop won't trade.
- **Hint** shows an arrow to draw next, or one of yours that's in the way.
- **Send the baskets** whenever you like. Leaving nobody out wins that day's ribbon.

The browser remembers each day's arrows and best outcome. A day's address, such as `?day=12`, gives everyone the same puzzle.

## The rules, and how they're kept

These are proved, for every neighborhood and every plan:

| Rule | Claims |
|-|-|
| Each house gives at most one basket and receives at most one, and no path is used twice in either direction. | rules/plan.stet |
| Drawing an arrow removes only the arrows that clash with it. That nothing but a shared giver, receiver or path counts as a clash is only tested. | rules/plan.stet |
| The gifts that trade are exactly those in closed loops where every receiver wants what arrives. | rules/trade.stet |
| The households left out are exactly those that receive nothing, and nobody who gives a basket is among them. | rules/trade.stet |
| Recording a day's arrows or outcome never takes a ribbon away. | diary.stet |

**Every neighborhood has a planted solution that includes all the houses.** That's checked each time a neighborhood is made, and it's proved that none can exist without passing the check (puzzles/puzzle.stet). That the generator finds one is only tested, for all 31 days.

These are only tested:

- Each of the 31 days has just one answer to who gives to whom. The generator also keeps only puzzles that its own solver can reason out without guessing.
- Arrows keep to the paths, and drags, taps and keys draw the arrows that they should.
- Following the hints wins each day, from five random scribbles apiece.
- The page shows the right houses, arrows, tally, baskets and zucchini, and undo and saving work.

## The code

It's all in site/src. Tests and styles are beside the files that they're for.

| Where | What |
|-|-|
| rules/ | Towns, arrows, plans, strokes, trading and the solver |
| puzzles/ | The generator. Changing it changes the days' puzzles, and saved arrows that no longer fit are dropped |
| chart, point, hints, remarks, diary | Geometry, advice, words and what's saved, as plain functions |
| game, gestures, commands, days | The page's state |
| app, views/ | The markup and the drawings |

Of Stet's ready-made parts, it uses the look, icons, dialog, shortcuts and extra/undo. It leaves out extra/zoomable, since a drag on the map draws and the whole map is always in view; toasts, since each move's remark has a fixed place that doesn't cover the map; and tooltips, since the toolbar shows its labels except on small screens, which seldom have a pointer to hover with.
