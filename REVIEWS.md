# Reviews

## 2027-01-09, at ec4fc92

One small bug was found. No rule of the game gave a wrong answer, and nothing panicked or lost a result.

### What was tried

The built page was played in Chromium, by keys, mouse and emulated touch, at 1280×800, 390×800 and 360×640.
No real phone or other browser was tried.

- The ticket's cases, capital letters, a held Z and Wait, double presses of Plan and Go, and a drag that's
  let go outside the room.
- Ten whole nights of random plans with offers. Each ended with the tips and requests that its last plan foretold.
- 7,200 random keys, drags and touches, and plans of sixty offers or waits on Saturday.
- 60,000 random walks on the rules. The waiter never stood in furniture, and every table and the supper could
  always be reached.
- A worse try after a better one, a reload, and full storage, where the page says that it couldn't save.
- Six slips in a scratch copy, all of which `stet prove` passed: sight lines moved by a twentieth of the room, a
  waiter who jumps to the supper, a wait added at a route's start, a Wait that adds a whole second, a look ahead
  that runs on to closing, and a shorter Tuesday. README.md now says that these parts are only tested.

### Bugs

1. **Escape doesn't cancel a plan while the mouse rests on something that's carried.** This is minor.
   - Input: on Tuesday press C, and wait for the cake. Press D, 1. Rest the mouse on the cake under Tray until
     "Set down the cake" appears, and press Escape.
   - Right answer: the plan is dropped. README.md and the help say that Escape cancels it, and the plan's buttons
     and the header go without tooltips for just this reason.
   - What happened: the plan stayed open, at "0.78 seconds ahead", and it took a second Escape to cancel it.
     Outside a plan, the first Escape likewise didn't pause, and the clock ran on.

### For the owner to decide

Each of these was seen, on a fresh Tuesday, but could fairly be wanted.

1. **Should pressing the word "Supper" go to eat?** It leads to the floor under the word, which is behind the
   screen and beside the plate, but too far away to eat. After nine seconds there were 0 of 12 bites, and nothing
   said why. Pressing a dish's name does fetch that dish.
2. **Should a diner behind a menu answer an offer?** This is README.md's open question. D, Z six times, 6, A gets
   "No, thank you" from Miss Quill, who's reading, though she has no request and no quiet seconds left. Over the
   first minute of each night, a raised menu keeps an offer from a diner 19% to 28% of the time.
3. **Should a table say "No, thank you" just after it has asked?** With D, 1, Z ten times, A, D, the Vicar asks for
   cake at 7.38 seconds, during the offer. At 7.52 his words are replaced by "No, thank you", though the request
   stands and counts toward the ribbon.
4. **Is the red ring part of a wait's mark?** The ticket wants that mark no bigger than a diner, and the white disc
   is. But a wait in someone's view, as in D, 4, Z four times, E, also gets a red ring that's nearly twice as wide
   as a diner's shoulders.
5. **Should a refusal go once it's no longer true?** Press A at the door, and hold Up and Right for 0.7 seconds.
   The waiter is then beside table 6, where A works, but the advice says "You must be beside a table" until three
   seconds have passed.
6. **Should the "Ahead" sign hide a plan's end?** Press D, and then the sign itself, in the top right corner. The
   waiter's ghost and the end of the path are drawn under it, and can't be seen.
