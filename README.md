# Don’t Catch Their Eye

You're a waiter. Your supper is cooling behind a screen, and eight tables are in the way. Diners who
get a good look at you think of things to ask for, and diners who never see you fret your tip away.
There are five nights to work, and each ends with your tips beside what's left on your plate.

It's a web page of HTML and SVG, written in Stet. Stet's pages are experimental, and this one has
only been tried in Chromium.

    stet run --watch    # serves it at http://127.0.0.1:8080
    stet test           # the page tests need Chromium, and --scripts needs Python too
    stet prove

## How to play

Draw a path, or press where you want to go. Time stands still while you draw, and the path shows who
would ask for something, who would be calmed, and what you'd pick up and serve. Go by a dish on the
sideboard to fetch it, go by a table to serve it, and stand still by your plate to eat. Pressing a
request's bubble leads to its table, and pressing the plate or the word "Supper" leads to your seat.

To get the timing right, press Plan. The clock stops, each press or drag adds to the plan, and Wait adds
half a second of standing, or more if it's held. The room shows the moment when the plan ends. Go walks
it, Undo takes back the last thing that you added, and Cancel drops it.

Beside a table, "Anything else?" has its diners ask now, so you needn't wait for their heads to come round.

The arrow keys walk, 1 to 8 go to a table, E goes to eat, and a dish's first letter fetches it. D opens a
plan, which those keys then add to. Z is Wait, Backspace is Undo, D again is Go, and Escape is Cancel.
A is "Anything else?", in a plan or out of one. X sets down what nobody wants, and P pauses and shows the
rules and what each diner is fond of. Your stars, ribbons and best result for each night are kept in the
browser. A reload loses the night in progress.

## The rules

The brief, in SPEC.md, leaves the numbers open. These are the ones that were chosen.

- **Sight.** Without an offer, a diner asks after 0.3 to 0.8 seconds of seeing you, depending on who they are.
  Pillars, the screen and raised menus block the view, but tables and other diners don't.
- **Requests.** A diner has one at a time, and withdraws it after 30 seconds. Once it's served or
  withdrawn, they ask for nothing for 12 seconds. One that's still waiting at closing costs nothing.
- **Worry.** After 30 to 52 seconds without a sight of you, a diner frets. Some are partway there when
  the night begins. A third of a second in view calms anyone, and so does being served. A briefer
  glimpse undoes only part of the worry.
- **Tips.** Each starts at £1.50. Serving adds 10p to 29p, a withdrawal takes £1, and fretting takes
  10p a second. All of that is tripled for the Critic.
- **Carrying.** The tray has three slots, for mustard, bread and cake. Each hand holds any one thing.
- **Eating.** There are twelve bites. Each needs a free hand, and takes from 2 seconds when the plate
  is hot to 3.2 when it's cold.
- **Stars.** Each night has three: for a clean plate, for fair tips, and for a clean plate with handsome
  tips. They can be won on different tries. Your best result is the try with the most stars, then the
  most tips, and then the most bites.
- **The ribbon.** A night's "Unnoticed" ribbon is for a single try with a clean plate, fair tips and at
  most 3 requests on Tuesday, 4 on Wednesday, 5 on Thursday, 6 on Friday and 8 on Saturday. Every request
  counts, whether it was served, withdrawn or still waiting at closing. It isn't a star, and has no part
  in the best result or the night that's offered. Only a ribbon's try is called "barely noticed".
- **Presses.** A press on a request's bubble, the plate or the word "Supper" leads within reach of it, however
  near the waiter is standing, and so does a drag that ends there. In a plan, that goes for the bubbles that the
  room is showing. A drag that only crosses one isn't bent. A press on bare floor leads just there, unless it's on
  the waiter or the plan's end. A path that's as long as it can be, about three lengths of the room, takes no more.
- **Plans.** A plan starts empty, from where the waiter is. Go replaces whatever they were doing, so an
  empty plan stops them, though it doesn't start the night. Cancel leaves them to carry on. Pausing or
  leaving the window keeps the plan. Undo takes back a whole drag, or all that a held arrow, Z or Wait
  added, and skips what added nothing. Setting something down isn't part of a plan, and happens at once.
- **Waits.** A plan holds at most 30 seconds of them, which don't count toward its path's length. A wait
  is a stop like any other, and one where the waiter already stands carries on that stop and its bite.
  A new order drops the wait and the rest of the plan. A held Z adds more as the key repeats, and a held Wait
  adds ten a second, until it's let go or something else is done to the plan.
- **Offers.** "Anything else?" is half a second's wait beside a table, as near as for serving. At its end,
  each diner there asks for their next wish, wherever they're looking, if they have a clear line of sight,
  no request and no quiet seconds left. So a diner behind a raised menu doesn't answer. It's an ordinary
  request. If nobody there asks at that moment, the table says "No, thank you". To every other table it's only
  a wait, and a night without an offer goes as it always did.
- **Making an offer.** Outside a plan it replaces what the waiter was doing, and any new order drops it, even
  another offer. In a plan it's added at the end, and counts toward the 30 seconds of waits. Away from the
  tables it changes nothing, and the advice says why. During a drawing it's ignored, as other orders are.
- **Marks.** A wait's is no bigger than a diner. None hides another, a table's number or the word "Supper".
  The red ring shows who sees the waiter, and isn't part of a wait's mark.
- **Looking ahead.** While a plan is open, the room shows the moment when it ends, or closing time if
  that's sooner. The clock, the tips and the panels show the present.
- **Windows.** In any of at least 320×320, nothing lies off either side, and scrolling reaches the rest, with
  every request whole. At 568×320, the room and the plan's buttons show at once. In a landscape window of at least
  700×520, the hands, the tray and the first request show without scrolling.
- **Saving.** A result that has shown for a second outlasts a killed browser, with its stars, ribbon and best result.

Nothing is random, so a night can be learned.

## Known limits

- Outlasting a kill needs the browser's IndexedDB, and time for it to write. A power cut, or a disk that takes over
  a second, may still lose the latest result. A private window keeps nothing once it's closed, and a browser may
  clear a site's data. If storage is full or forbidden, the page says that it couldn't save.
- After a kill, the latest result comes back a moment after the page opens. So that visit may offer the night that
  was just won, and not the next. Whether the sound is off may be forgotten.
- While a tooltip shows on something that's carried, Escape only closes it. Canceling a plan or pausing takes a second press.
- A table says "No, thank you" even if it asked for something earlier in the same offer. The request stands.
- "You must be beside a table" stays for its three seconds, even if the arrows have since led to one.
- The "Ahead" sign hides the end of a plan that's under it.
- "Diner by diner" has to be scrolled sideways, within its own box, to show the tips.
- On a phone, a touch on "Anything else?" just after closing can land on the next night's button, and dismiss the result.
- The letter keys do nothing on a Russian layout.

## What's proved

The game moves in ticks, each a fiftieth of a second. A route is the walks, waits and offers that the waiter has
still to make, or that a plan holds. promises.stet states most of these rules. It spells out their amounts, so
changing one in the game means changing it there too.

- **A new request needs a clear line of sight,** even after an offer. Its diner isn't reading, and no pillar,
  leaf of the screen or raised menu is between their eye and the waiter. A line that touches any of those
  counts as blocked.
- **Diners do see and ask.** A diner sees a waiter who's in their gaze on a clear line, except in the tick when
  they're served. They ask once they've stared for their own time, of 0.3 to 0.8 seconds, or when an offer ends
  beside their table on a clear line, and at no other time. They ask for their next wish, and never while they
  have a request or within 12 seconds of the end of their last.
- **To every other table, an offer is a wait.** Each tick of an offer leaves a diner at another table exactly
  as that tick of a wait would.
- **A request stays with the person who made it,** unchanged, until it's served from beside their table
  or has waited 30 seconds, when it's withdrawn. Every request that was made is counted as served,
  withdrawn or waiting.
- **What's carried adds up.** In a tick it gains only what's picked up at a dish, and loses just one of
  what each served diner had asked for. Given room, going by a dish picks up one that's needed, and coming to
  a stop there picks one up if none is carried. Making room later in that stop doesn't bring a spare.
- **Whoever can be served is.** No tick leaves a diner waiting for something that's still being carried beside
  their table, unless they asked in that very tick. So a plan that ends with an offer shows its requests unserved.
- **The tray never holds more than its three slots,** and never wine or soup. The hands never hold more
  than two things.
- **Each bite takes an uninterrupted stop** of 2 to 3.2 seconds, all of it at the supper with a hand
  free. Any other tick loses the bite so far, and no part of a stop counts toward two bites. Such a stop
  does get a bite eaten, until all twelve are gone.
- **Tips start and change by just the amounts above,** each of them tripled for the Critic, and no tip
  goes below nothing.
- **Worry** grows with the clock while the waiter is out of sight, until the diner frets. Each tick in view
  takes 3.2 seconds off it, and being served ends it.
- **Between ticks, no diner, bite or clock changes,** the waiter stays put, and nothing is picked up. Setting
  something down drops just that, and setting down the spares drops just what nobody wants. Once the
  night has closed, a tick changes nothing.
- **The rules never panic during a tick,** so none of their sums overflows, however the night is played.
- **A night's record** is replaced only by a better result, and always is. Each star is kept from the
  first time that it's earned, and none is given for anything else.
- **A ribbon is awarded just when it's earned,** by a night that has closed with twelve bites, fair tips and
  no more requests than its limit, counting those served, withdrawn and waiting. Once it's awarded, the rules
  never take it away. A verdict says "barely noticed" just when it's told that the try earned the ribbon.
- **Merging loses nothing.** Results are saved in two places, and the page shows them merged. That has just the stars
  and ribbons that are in either, and each night's best is one of their results, and as good as either's best.
- **A plan's look ahead comes true.** It's exactly how the night would stand at that moment, if the waiter were
  given the plan's route and left alone. The moment is no earlier than the route's end, unless the night closes
  first. That it's no later is only tested.
- **Making, undoing or canceling a plan** changes nothing in the night, and doesn't start it. Nor does an offer
  away from the tables.
- **A route never holds more than 30 seconds of waits and offers.** Adding either adds half a second if that
  fits, and otherwise changes nothing. An offer also needs the route to end beside a table, and goes at its end.
  That a wait goes at the end too, and that a press adds just one, is only tested.

## Where the proofs stop

- **The room.** They take as given where the eyes, menus and furniture are, when a menu is up, what a gaze takes
  in, and what counts as beside a table, at a dish or at the supper. A line of sight is judged between positions
  that are rounded to a thousandth of the room's length, and the rounding isn't proved. All of that is tested by
  example.
- **The cast and the goals.** They also take as given each night's length, each diner's next wish, how a bite's
  time grows as the plate cools, and which results earn a star. Those are tested by example too.
- **Following a route.** The rules hold wherever the waiter is. Where a route ends, that the waiter walks along
  it, and how long its waits and offers last are only tested.
- **The page.** That it runs the clock properly, stops it for a plan, hands the plan's route to the waiter at Go,
  starts a new night only when asked, and shows and saves each result and ribbon is only tested. That planning
  or a refused offer leaves the night alone is proved of the page's functions in game.stet, by Stet's
  experimental model of a page.
- **Panics.** The proofs say nothing of a call that panics, and only the rules' own tick is proved not to. Finding
  a way, steering by the arrows, and the page's marks, remarks and sounds aren't. `stet prove` lists four functions
  as assumed to return, since they'd overflow at a time or a count of requests far beyond any night's.
- **Later changes.** A new public method of `Shift` is held to the rule for what happens between ticks, and one of
  `Ribbons` to losing no ribbon. A function in shift.stet that isn't a method is held only to the claims on a
  shift's state, and not to those on how it changes.

## What's only tested

- That an open line isn't counted as blocked, who's booked for each night, and what they ask for.
- The waiter's pace, that no path leads through furniture, and that the screen hides the supper from
  every table.
- That the light on the floor matches what a diner sees, and that a drawing's marks come true.
- That a wait or an offer lasts its time and leaves the waiter standing, that a new order drops it, and when
  a table says "No, thank you". What a held Z or Wait adds, what Undo takes back, the plan's line, and that
  the room draws the moment that was worked out.
- That marks hide neither each other nor the word "Supper", even with sixty waits or offers, and that a wait's
  is no bigger than a diner.
- That a night without an offer goes as it did before there were any, by ten whole nights that were recorded then.
- That pressing a dish fetches it, that the keys draw what a pointer does, and that the amounts in the
  help are the real ones.
- That all three stars can be won on each night, which a simple robot does. So can each ribbon, by the
  plans in robot.tests, which use only the keys. Tuesday's are also played through the page.
- That a press on a bubble, the plate or the word "Supper" leads within reach. That's tried all round every night's
  bubbles, and on the page by measuring what's drawn, either way up.
- That the room, the buttons, the plan's line, the goals and the count of requests fit at 390×800 and 360×640.
  The rules for windows are tried in over a hundred sizes, in one font and without scroll bars.
- That a result outlasts a kill, by test/killed_browser.py, which kills a real Chromium. That what an earlier
  version saved still shows.
- What the page shows, its pointer, touch and keys, pausing, and the saved results, from one tab or two.
  Nothing checks how the sounds sound.

## The code

It's all in site/src.

| Part | Files |
|-|-|
| The rules, which have no vars or views | shift, diner, gaze, sight, load, supper, waiter, route, drag, targets, plan, room |
| What's claimed of them | promises, opacity, offers |
| The cast and the goals | guests, items, nights, outcome, records, ribbons |
| Worked out from a shift, for the page | events, forecast, marks, outline, coach |
| The page's state | game, saved, keys, orientation, sound |
| The views | app, stage, scenery, crowd, figures, path, remarks, planner, panels, plate, briefing, results, help |

The page uses Stet's look, icons, dialogs, tooltips, shortcuts, undo and data table. The plan's buttons
show their keys and have no tooltips, since Escape would close a tooltip in place of the plan. The receipt is a plain
list and not a data table, since it's drawn as a slip of paper and has nothing to sort. Toasts were left
out because a diner's remark has to appear at their table.
