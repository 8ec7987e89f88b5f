# Reviews

## 2027-01-09, at ec4fc92

One small bug was found. No rule of the game gave a wrong answer, and nothing panicked or lost a result.

### What was tried

The built page was played in Chromium, by keys, mouse and emulated touch, at 1280×800, 390×800 and 360×640.
No real phone or other browser was tried.

- The ticket's cases, capital letters, a held Z and Wait, double presses of Plan and Go, and a drag that's
  let go outside the room.
- Ten whole nights of random plans with offers. Each ended with the tips and requests that its last plan foretold.
- 7,200 random keys, drags and touches, and plans of sixty offers or waits on Saturday.
- 60,000 random walks on the rules. The waiter never stood in furniture, and every table and the supper could
  always be reached.
- A worse try after a better one, a reload, and full storage, where the page says that it couldn't save.
- Six slips in a scratch copy, all of which `stet prove` passed: sight lines moved by a twentieth of the room, a
  waiter who jumps to the supper, a wait added at a route's start, a Wait that adds a whole second, a look ahead
  that runs on to closing, and a shorter Tuesday. README.md now says that these parts are only tested.

### Bugs

1. **Escape doesn't cancel a plan while the mouse rests on something that's carried.** This is minor.
   - Input: on Tuesday press C, and wait for the cake. Press D, 1. Rest the mouse on the cake under Tray until
     "Set down the cake" appears, and press Escape.
   - Right answer: the plan is dropped. README.md and the help say that Escape cancels it, and the plan's buttons
     and the header go without tooltips for just this reason.
   - What happened: the plan stayed open, at "0.78 seconds ahead", and it took a second Escape to cancel it.
     Outside a plan, the first Escape likewise didn't pause, and the clock ran on.

### For the owner to decide

Each of these was seen, on a fresh Tuesday, but could fairly be wanted.

1. **Should pressing the word "Supper" go to eat?** It leads to the floor under the word, which is behind the
   screen and beside the plate, but too far away to eat. After nine seconds there were 0 of 12 bites, and nothing
   said why. Pressing a dish's name does fetch that dish.
2. **Should a diner behind a menu answer an offer?** This is README.md's open question. D, Z six times, 6, A gets
   "No, thank you" from Miss Quill, who's reading, though she has no request and no quiet seconds left. Over the
   first minute of each night, a raised menu keeps an offer from a diner 19% to 28% of the time.
3. **Should a table say "No, thank you" just after it has asked?** With D, 1, Z ten times, A, D, the Vicar asks for
   cake at 7.38 seconds, during the offer. At 7.52 his words are replaced by "No, thank you", though the request
   stands and counts toward the ribbon.
4. **Is the red ring part of a wait's mark?** The ticket wants that mark no bigger than a diner, and the white disc
   is. But a wait in someone's view, as in D, 4, Z four times, E, also gets a red ring that's nearly twice as wide
   as a diner's shoulders.
5. **Should a refusal go once it's no longer true?** Press A at the door, and hold Up and Right for 0.7 seconds.
   The waiter is then beside table 6, where A works, but the advice says "You must be beside a table" until three
   seconds have passed.
6. **Should the "Ahead" sign hide a plan's end?** Press D, and then the sign itself, in the top right corner. The
   waiter's ghost and the end of the path are drawn under it, and can't be seen.

## 2027-01-09, a second look, at bb1b027

Two bugs were found, both in the layout of small windows. No rule gave a wrong answer, and nothing panicked.
The code is as it was at the review above, whose bug and questions aren't repeated here.

### What was tried

The built page was played in Chromium, mostly with its frames fed by a script. No real phone or other browser
was tried. Sizes are the page's, in CSS pixels, and zoom was tried only as the size that it leaves.

- Over twenty sizes from 427×267 to 1920×1080, phones on their sides, a phone that's turned during a plan, and a
  touch on a scrolled page.
- Fifteen whole nights without plans, with 298 requests. A separate checker read the page after every tick, for
  lines of sight, the 30 and 12 seconds, what's carried and each bite's stop, and then checked "Diner by diner"
  and the receipt's total. All agreed.
- One night at about 10, 50 and 250 frames a second, which ended the same each time.
- The longest drag on Saturday, after 30 seconds of waits, which kept up with the screen. With the processor
  slowed four times, a move took under a tenth of a second. 150 Undos in a row each went back one piece.
- Keys after the focused button has gone, keys behind the result, and French, Russian and number-pad keys.
- Storage that's forbidden, where the page plays on and says that it couldn't save, and a browser that's closed
  or killed after a ribbon.

### Bugs

1. **In a window up to about 900 wide, the list of requests can shrink until it shows none.**
   - Input: at 900×700, on Tuesday press D, 1, A, D, and wait three seconds.
   - Right answer: the list shows "Cake", "The Vicar, table 1" and the seconds left, as it does at 1024×768. It's the
     only place that gives those seconds as a number, and a third of this window's height is empty.
   - What happened: the list was a strip 24 pixels high, with only its heading, cut in half. It scrolls, but a row
     is 45 pixels high, so none ever fits. The same was seen at 860×700, 800×600, 800×500 and 700×520, and at 853×533,
     which is 1280×800 zoomed to 150%. At 700×520, what's carried is out of sight too, until the side is scrolled.
2. **In a landscape window under about 615 wide, the left of the game is cut off, and can't be scrolled to.**
   - Input: open the page at 568×320, which is a small phone on its side, or at 512×320, which is 1280×800 zoomed
     to 250%.
   - Right answer: the whole room can be seen, by scrolling if need be. The help and the advice send the player to
     the dishes, and a phone has no keys for them.
   - What happened: the room began 23 or 59 pixels to the left of the page, and all five dishes were off it. So was
     the start of the title. The page scrolls only to the right. At 600×500, half of each dish is cut off.

### For the owner to decide

Each of these was seen, on a fresh Tuesday, but could fairly be wanted.

1. **Should pressing a request's bubble always serve it?** Press D, 1, A, C, Z, D, and once the cake is on the tray,
   press the Vicar's bubble. Its middle serves him. Its upper left part leads to a spot just out of reach, where the
   waiter stands under the bubble, holding the cake, while the advice says "Passing close by is enough".
2. **Should "Diner by diner" show the tips without scrolling?** Even at 1920×1080, its Tip column is wholly out of
   sight to the right, and the Fretted column is cut. The bar that scrolls it is below the last row. At 360×640,
   only the names and the tables show.
3. **Should a press that comes just after closing dismiss the result?** At 390×800, "On to Wednesday" appears where
   "Anything else?" was. A touch there, a fifth of a second after closing, set up Wednesday. The record was saved,
   but the receipt and the plate can't be brought back.
4. **Should a ribbon outlast a crash?** The ticket for ribbons said that one is never lost. When Chromium was killed a
   second after Tuesday's was won, the ribbon and both stars were gone. They were kept when it was killed after ten
   seconds, or closed in the usual way.
5. **Should the letter keys work on a Russian layout?** There the keys for D, E and Z do nothing, and nothing
   says why.
