# Don’t Catch Their Eye

This is a game of timing, in which you wait tables and try to eat your own supper. It's cooling behind a
screen, and eight tables are in the way. Diners who get a good look at you think of things to ask for, and
diners who never see you fret your tip away. There are five nights to work, and each ends with your tips
beside what's left on your plate. Nothing is random, so a night can be learned.

## Starting it

The game is a web page of HTML and SVG, written in Stet. Run this in the project's folder, and open
http://127.0.0.1:8080.

    stet run --watch

`stet prove` checks the proofs, and `stet test --scripts` runs the tests, which need Chromium and Python.

## An example

On a first visit the game opens on Tuesday, with the clock stopped.

1. Press **D** to open a plan, and **E** to add the walk to your supper. The line under the room says
   "4.96 seconds ahead: 1 new request, 0 bites, tips unchanged." A bubble at table 8 shows that Captain Roe
   would ask for bread.
2. Press **Backspace** to take that back, **Z** to wait half a second, and **E** again. The bubble is gone, and
   the line says "5.46 seconds ahead: 0 new requests, 0 bites, tips unchanged."
3. Press **D** to walk the plan. Eight seconds later you're behind the screen, the panel says "1 of 12 bites",
   and the header still counts "0 of 3" requests.

## How to play

Draw a path, or press where you want to go. Time stands still while you draw, and marks on the path show
who would ask, who would be calmed, and what you'd pick up and serve. Go by a dish on the sideboard to fetch
it, go by a table to serve it, and stand still by your plate to eat. To get the timing right, press Plan.
Each press or drag then adds to the plan, until you walk it.

| Key | What it does |
|-|-|
| Arrows | They walk. |
| 1 to 8, or E | These go to that table, or to eat. |
| M, B, C, W, S | These fetch mustard, bread, cake, wine or soup. |
| D | It's Plan, after which the keys above add to the plan. Pressed again it's Go, which walks the plan. |
| Z, Backspace, Escape | In a plan, these are Wait, Undo and Cancel. |
| A | It asks "Anything else?" at a table, so you needn't wait for heads to come round. |
| X | It sets down what nobody wants. |
| P | It pauses, and shows the rules and what each diner is fond of. |

## The rules

The brief, in SPEC.md, leaves the numbers open. These are the ones that were chosen.

- **Sight.** A diner asks for their next wish after 0.3 to 0.8 seconds of seeing you, depending on who they
  are, or after an offer. Either needs a clear line of sight. Pillars, the screen and raised menus block a line
  that so much as touches them, but tables and diners don't. A diner behind their own menu sees nothing.
- **Requests.** A diner has one at a time. It stays theirs, unchanged, until it's served from beside their table,
  or is withdrawn after 30 seconds. They then ask for nothing for 12 seconds. One that's waiting at closing
  costs nothing.
- **Worry.** After 30 to 52 seconds without a sight of you, a diner frets, and some begin partway there. Each
  fiftieth of a second in view undoes 3.2 seconds of worry, so a third of a second calms anyone. So does serving them.
- **Tips.** Each starts at £1.50. Serving adds 10p to 29p, a withdrawal takes £1, and fretting takes 10p a
  second. All of that is tripled for the Critic, and no tip goes below nothing.
- **Carrying.** The tray has three slots, for mustard, bread and cake, and each hand holds any one thing. Given
  room, going by a dish picks up one that's needed, and coming to a stop there picks one up if you have none.
  Making room later in that stop brings no spare. Setting something down happens at once, even during a plan.
- **Eating.** There are twelve bites. Each takes an uninterrupted stop at the supper with a hand free, of 2
  seconds when the plate is hot and 3.2 when it's cold.
- **Stars.** Each night has three, which can be won on different tries: for a clean plate, for fair tips, and for
  a clean plate with handsome tips. Your best result has the most stars, then the most tips, then the most bites.
- **The ribbon.** "Unnoticed" is for one try with a clean plate, fair tips and at most 3, 4, 5, 6 or 8 requests, from
  Tuesday to Saturday. Served, withdrawn and waiting requests all count. It isn't a star, and has no part in the
  best result or the night that's offered. Only such a try is called "barely noticed".
- **Presses.** A press on a bubble that the room is showing leads within reach of its table, and one on the plate or
  the word "Supper" within reach of your seat, however near you are. So does a drag that ends there. One that only
  crosses them isn't bent, though the floor close round the plate leads to the seat. A press on any other bare floor
  leads just there, unless it's on the waiter or the plan's end. A path of about three lengths of the room is full,
  and takes no more from any press.
- **Orders.** Outside a plan, a new path or offer replaces whatever you were doing, even a wait or an offer, and so
  does Go. An empty plan stops you, though it doesn't start the night. Other orders are ignored during a drawing.
- **Plans.** A plan starts empty, from where you are, and stops the clock. Cancel leaves you to carry on, and pausing
  or leaving the window keeps the plan. Undo takes back a whole drag, or all that a held arrow, Z or Wait added, and
  skips what added nothing.
- **Looking ahead.** While a plan is open, the room shows the moment when it ends, or closing time if that's sooner.
  The clock, the tips and the panels show the present.
- **Waits.** A wait adds half a second to the end of a plan, and is a stop like any other. One where you already stand
  carries on that stop and its bite. A held Z adds more as the key repeats, and a held Wait adds ten a second, until
  it's let go or something else is done to the plan. A plan holds at most 30 seconds of waits and offers, which
  don't count toward its length.
- **Offers.** "Anything else?" is a wait beside a table, as near as for serving. At its end, each diner there who may
  ask does so, wherever they're looking, and that's an ordinary request. If none does, the table says "No, thank you".
  To every other table it's only a wait. Away from the tables it changes nothing, and the advice says why.
- **Marks.** No mark hides another, a table's number or the word "Supper". A wait's is no bigger than a diner. The red
  ring shows who sees you, and isn't part of that mark.
- **Windows.** In any window of at least 320×320, nothing lies off either side, and scrolling reaches the rest, with
  every request whole. At 568×320, the room and the plan's buttons show at once. In a landscape window of at least
  700×520, the hands, the tray and the first request show without scrolling.
- **Saving.** The browser keeps your stars, ribbons and best results. A result that has shown for a second outlasts
  a killed browser. A reload loses the night in progress.

## Known limits

- Stet's pages are experimental, and this one has only been tried in Chromium.
- Outlasting a kill needs IndexedDB, and time for it to write, so a power cut or a disk that takes over a second may
  lose the latest result. A private window keeps nothing once it's closed, and a browser may clear a site's data.
  If storage is full or forbidden, the page says that it couldn't save.
- After a kill, the latest result comes back a moment after the page opens, so that visit may offer the night that
  was just won. Whether the sound is off may be forgotten.
- While a tooltip shows on something that's carried, Escape only closes it. Canceling or pausing takes a second press.
- A table says "No, thank you" even if it asked for something earlier in the same offer. The request stands.
- "You must be beside a table" stays for its three seconds, even if the arrows have since led to one.
- The "Ahead" sign hides the end of a plan that's under it.
- "Diner by diner" has to be scrolled sideways, within its own box, to show the tips.
- On a phone, a touch on "Anything else?" just after closing can land on the next night's button, and dismiss the result.
- The letter keys do nothing on a Russian layout.

## What's proved

The game moves in ticks, each a fiftieth of a second, and these hold however it's played. promises.stet states most
of them. It spells out their amounts, so changing one in the game means changing it there too.

- **Nobody asks without a clear line of sight,** even after an offer. A diner does see a waiter who's in their gaze on
  a clear line, except in the tick when they're served, and asks just when the rules above say so.
- **A request stays with its diner** until it's served or withdrawn as above, and every one is counted.
- **Whoever can be served is,** unless they asked in that very tick. So a plan that ends with an offer shows its
  requests unserved.
- **The tray and the hands never hold more than they may.** A tick adds just what the rule for carrying says, and takes
  away just one of what each served diner had asked for.
- **Each bite takes an uninterrupted stop** of 2 to 3.2 seconds, at the supper with a hand free. No part of a stop counts
  toward two bites, and such a stop does get a bite eaten, until all twelve are gone.
- **Tips start and change, and worry changes, by just the amounts above.**
- **To every other table, each tick of an offer is just that tick of a wait.**
- **Between ticks, no diner, bite or clock changes,** the waiter stays put, and nothing is picked up. Setting down drops
  just what was meant. After closing, a tick changes nothing.
- **A tick of the rules never panics,** so none of its sums overflows.
- **A plan's look ahead comes true** for a waiter who's given its route and left alone. The moment that it shows is no
  earlier than the route's end, unless the night closes first.
- **Making, undoing or canceling a plan changes nothing in the night,** and doesn't start it. Nor does an offer away from
  the tables. This rests on Stet's experimental model of a page.
- **A route never holds more than 30 seconds of waits and offers.** Adding either adds half a second if that fits, and
  otherwise changes nothing. An offer also needs the route to end beside a table, and goes at its end.
- **A best result is replaced just when a try is better.** Stars and ribbons are given just when they're earned, and the
  rules never take one away. A verdict says "barely noticed" just when it's told that the try earned the ribbon.
- **Merging loses nothing.** Results are saved in two places. Merged, they have just the stars and ribbons that are in
  either, and each night's best is one of their results, and as good as either's best.

The proofs say nothing of a call that panics, and only the tick is proved not to. `stet prove` lists four functions as
assumed to return, since they'd overflow far beyond any night's length. A public method that's added to `Shift` or
`Ribbons`, or a control in controls.stet, is held to the same rules. A plain function in shift.stet is held only to the
claims on a shift's state.

## What's only tested

Everything else is only tested, including all that the proofs take as given.

- **The room.** Tests check where the eyes, menus and furniture are, when a menu is up, what a gaze takes in, and what's
  within reach of a table, a dish or the supper. They check that an open line isn't blocked, that positions are rounded
  properly for a line of sight, and that the screen hides the supper from every table.
- **The cast and the goals.** They check each night's length and bookings, each diner's wishes, how the plate cools, and
  which results earn a star. A robot wins every night's three stars, and plans made by the keys win every ribbon. Ten whole
  nights are compared with recorded totals.
- **Routes.** They check where presses and keys lead, the waiter's pace, and that no path crosses furniture. They check that
  a wait goes at the end, that waits and offers last their time, that a new order drops them, and when a table declines.
- **Plans.** They check what a press or a hold adds, what Undo takes back, that the look ahead stops at the route's end, and
  that the room, the marks and the plan's line show it truly. They try the marks with up to sixty waits or offers.
- **The page.** They check the clock, pausing, Go and starting a night, by pointer, touch and keys. They read back the
  panels, remarks, help and results, and compare the light on the floor with what a diner sees.
- **Windows.** They try over a hundred sizes, in one font and without scroll bars. At 390×800 and 360×640, they check that
  the room, the buttons, the plan's line, the goals and the count of requests all show at once.
- **Saving.** They check one tab and two, and what earlier versions saved. test/killed_browser.py kills a real Chromium.

Nothing checks how the sounds sound.

## The code

It's all in site/src. The layouts are listed at the top of app.css.

| Part | Files |
|-|-|
| The rules, which have no vars or views | shift, ticks, diner, gaze, sight, load, supper, waiter, room, geometry |
| Making a route | route, ways, presses, plan, draft |
| What's claimed of the rules | promises, opacity, offers |
| The cast and the goals | guests, items, nights, outcome, records, ribbons |
| Worked out for the page | events, forecast, marks, outline, coach, words, sizes |
| The page's state | game, controls, preview, clock, arrows, keys, news, saved, orientation, sound |
| The views | app, stage, scenery, crowd, figures, dishes, plate, path, remarks, planner, panels, briefing, goals, results, help, svg |

A subject's tests are in the .tests file of its name, whether they use the page or not. Waits, drawing (outside a plan)
and layout have such a file too, and robot.tests plays whole nights. Serving and eating are tested in shift.tests, and
looking ahead in forecast.tests. The shared helpers are in helpers.tests and page_helpers.tests.

The page uses Stet's look, icons, dialogs, tooltips, shortcuts, undo and data table. The plan's buttons have no tooltips,
since Escape would close one in place of the plan. The receipt isn't a data table, since it's drawn as a slip of paper and
has nothing to sort. Toasts were left out because a diner's remark has to appear at their table.
