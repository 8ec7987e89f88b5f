# Don’t Catch Their Eye

You're a waiter. Your supper is cooling behind a screen, and eight tables are in the way. Diners who
get a good look at you think of things to ask for, and diners who never see you fret your tip away.
There are five nights to work, and each ends with your tips beside what's left on your plate.

It's a web page of HTML and SVG, written in Stet. Stet's pages are experimental, and this one has
only been tried in Chromium.

    stet run --watch    # serves it at http://127.0.0.1:8080
    stet test           # the page tests need Chromium
    stet prove

## How to play

Draw a path, or press where you want to go. Time stands still while you draw, and the path shows who
would ask for something, who would be calmed, and what you'd pick up and serve. Go by a dish on the
sideboard to fetch it, go by a table to serve it, and stand still by your plate to eat.

The arrow keys walk, 1 to 8 go to a table, E goes to eat, and a dish's first letter fetches it. X sets
down what nobody wants, and P pauses and shows the rules. Your best result for each night is kept in
the browser.

## The rules

The brief, in SPEC.md, leaves the numbers open. These are the ones that were chosen.

- **Sight.** A diner asks after 0.3 to 0.8 seconds of seeing you, depending on who they are. Pillars,
  the screen and raised menus block the view, but tables and other diners don't.
- **Requests.** A diner has one at a time, and withdraws it after 30 seconds. Once it's served or
  withdrawn, they ask for nothing for 12 seconds. One that's still waiting at closing costs nothing.
- **Worry.** After 30 to 52 seconds without a sight of you, a diner frets. Some are partway there when
  the night begins. A third of a second in view calms anyone, and so does being served.
- **Tips.** Each starts at £1.50. Serving adds 10p to 30p, a withdrawal takes £1, and fretting takes
  10p a second. All of that is tripled for the Critic.
- **Carrying.** The tray has three slots, for mustard, bread and cake. Each hand holds any one thing.
- **Eating.** There are twelve bites. Each needs a free hand, and takes from 2 seconds when the plate
  is hot to 3.2 when it's cold.

Nothing is random, so a night can be learned.

## What's proved

These hold for every tick of every shift. promises.stet states the first, second and fourth.

- **A new request needs a clear line of sight.** Its diner isn't reading, and no pillar, leaf of the
  screen or raised menu is between their eye and the waiter. opacity.stet proves that a line with any
  point in a pillar, or on a leaf or a menu, counts as blocked. Positions are rounded to a thousandth of
  the room's length for this.
- **A request stays with the person who made it,** unchanged, until it's served from beside their table
  or has waited 30 seconds. Serving takes just that item from what's carried. Every request that was made
  is counted as served, withdrawn or waiting.
- **The tray never holds more than its three slots,** and never wine or soup. The hands never hold more
  than two things.
- **Each bite takes an uninterrupted stop** of at least two seconds, and is finished at the supper with a
  hand free. No part of a stop counts toward two bites.
- **No tip goes below nothing.**

## What's only tested

- The proofs take as given where the eyes, menus and furniture are, when a menu is up, and what counts
  as beside a table or at the supper. Those are tested by example.
- That diners do ask when they see you, that an open line isn't counted as blocked, and that bites do
  get eaten. So are the reach and width of a gaze, the pace of worry, and the amounts of the tips.
- That no path leads through furniture, and that the screen hides the supper from every table.
- That the light on the floor matches what a diner sees, and that a drawing's forecast comes true.
- That all three stars can be won on each night, which a simple robot does.
- All that the page shows, its pointer, touch and keys, pausing, and the saved results. Nothing checks
  how the sounds sound.

## The code

It's all in site/src.

| Part | Files |
|-|-|
| The rules, which have no vars or views | shift, diner, gaze, sight, load, supper, waiter, route, room |
| The cast and the goals | guests, items, nights, outcome, records |
| Worked out from a shift, for the page | events, forecast, outline, coach |
| The page's state | game, keys, orientation, sound |
| The views | app, stage, scenery, crowd, figures, path, remarks, panels, plate, briefing, results, help |

The page uses Stet's look, icons, dialogs, tooltips, shortcuts and data table. The receipt is a plain
list and not a data table, since it's drawn as a slip of paper and has nothing to sort. Toasts were left
out because a diner's remark has to appear at their table.
