/*
The page has three layouts. The side is the briefing before a night, and the panels during one.

  Layout    Window                          The room    The side
  Beside    landscape, over 34rem wide      lies flat   is to its right
  Stacked   landscape, up to 34rem wide     lies flat   is below it
  Upright   portrait                        is turned   is below it

In a small window, some parts are trimmed as well. Every media query on the window's size is
in this file, under one of these names.

  Trim            Up to this width   Or up to this height   Or whenever upright
  Short header    56rem              34rem                  yes
  Narrow header   34rem
  Tiny header     22rem
  Small panels    40rem              34rem                  yes
  Narrow side     40rem, landscape
  No plate                           46rem                  yes

A media query can't use a variable, so these have to be changed together:
- Stacked's 34rem, and the narrow header's. The short header's and the small panels' widths must be
  no less, since a stacked page needs both.
- The 40rem of the small panels and of the narrow side. That's where --side-width starts to shrink.
- The 34rem of height, in the short header and the small panels.
- Each "portrait" and "landscape", and `tall` in orientation.stet, which turns the room.
- Any of the limits, and `window_sizes` in layout.tests, which tries windows that are close to them.
*/

/* Beside. The room is as large as it can be while the whole game still fits in the window. */
main {
  /* The side (17.5), a gap (0.9) and the padding (1), with 2.1 to spare for a scroll bar. */
  --beside-room: 21.5rem;
  /* The header (2.4), the words and buttons (2.75), two gaps (1.2), the padding (1) and 0.65 to spare. */
  --above-and-below: 8rem;
  --room-width: min(100vw - var(--beside-room), (100dvh - var(--above-and-below)) * 1000 / 640);
  /* The side narrows to leave 22rem, which is the room's 20, a gap and the padding. */
  --side-width: clamp(15.5rem, 100vw - 22rem, 17.5rem);
  display: grid;
  grid-template: "header header" auto "floor side" auto "words planner" 2.75rem / minmax(0, max(var(--room-width), 20rem)) var(--side-width);
  gap: 0.6rem 0.9rem;
  place-content: center;
  min-height: 100dvh;
  padding: 0.5rem;
  font-variant-numeric: lining-nums tabular-nums;
}

header { grid-area: header; display: flex; align-items: center; gap: 1.5rem; height: 2.4rem }
h1 { flex: 1; margin: 0; font-size: 1.9rem; letter-spacing: 0; white-space: nowrap }
h1 em { color: var(--brass) }

/* In an unusually wide font, these give way before the header's buttons are pushed off the page. */
h1, .objectives { min-width: 0; overflow-x: clip }

dl { display: flex; align-items: baseline; gap: 1.5rem; margin: 0 }
dl div { display: flex; align-items: baseline; gap: 0.5rem }
dt { color: var(--faded); font-size: 1rem }
dd { margin: 0; font-size: 1.6rem; font-weight: 700 }
.objectives { flex-direction: column; gap: 0; line-height: 1.1; white-space: nowrap }
.objectives div { gap: 0.3rem }
.objectives dt, .objectives dd { color: var(--faded); font-size: 0.95rem }
.tally dd { color: var(--mint) }
.tally.over dd { color: var(--alarm) }
nav { display: flex }
.tips { color: var(--brass) }

.words { grid-area: words; display: grid; align-content: safe center; font-size: 1.1rem; line-height: 1.1; text-align: center }
.words p { margin: 0 }
.summary { color: var(--chill); font-weight: 700 }
.advice { font-style: italic }
.floor { grid-area: floor; align-self: center }

/* This is as tall as the room, or taller if the room is small, however many requests there are. */
aside { grid-area: side; display: flex; flex-direction: column; gap: 0.6rem; min-height: min(100dvh - var(--above-and-below), 31rem); contain: size; overflow-y: auto }

/* Stacked, which upright builds on. The side won't fit beside the room, so it goes below. */
@media (orientation: portrait), (max-width: 34rem) {
  main {
    /* The header (2.4), the words and buttons (2.75), two gaps (0.6) and the padding (1). */
    --above-and-below: 6.75rem;
    grid-template: "header header" "floor floor" "words planner" "side side" / minmax(0, 36.75rem) 7.25rem;
    gap: 0.3rem;
    align-content: start;
  }

  main.planning { grid-template-areas: "header header" "floor floor" "planner planner" "words words" "side side" }
  .words { line-height: 1 }
  .floor { justify-self: center; width: min(100%, (100dvh - var(--above-and-below)) * 1000 / 640) }
  aside { flex-flow: row wrap; gap: 0.4rem; min-height: 0; contain: none; overflow: visible }
  aside :global(.story), aside :global(.tonight) { flex: 1 1 18rem }
  aside :global(.supper) { flex: 1 1 0 }
  aside :global(.pad) { flex-basis: 100%; min-height: 0 }
}

/* Upright. In a short window the room stays 17rem wide, and the rest has to be scrolled to. */
@media (orientation: portrait) {
  main {
    /* All that stacked leaves room for, and 4.85 for the supper and what's carried, or a plan's words. */
    --above-and-below: 11.6rem;
    /* A finger on the room draws, so there's always this much else to scroll by. It's about the header. */
    --scrolling-strip: 3.75rem;
  }

  .floor { width: min(100%, max((100dvh - var(--above-and-below)) * 640 / 1000, 17rem), (100dvh - var(--scrolling-strip)) * 640 / 1000) }
}

/* Short header. It has room for the title or for the figures, but not for both. */
@media (max-width: 56rem), (max-height: 34rem), (orientation: portrait) {
  header { gap: 0.4rem; justify-content: space-between }
  h1 { font-size: 1.5rem }
  header:not(.ready) h1, header.ready .figures { display: none }
  .figures { gap: 0.9rem }
  .figures dt { font-size: 0.85rem }
  .figures dd { font-size: 1.3rem }
  .words { font-size: 0.9rem }
}

/* Narrow header. The title takes two lines, and each figure goes under its label. */
@media (max-width: 34rem) {
  h1 { flex: 0 1 6.5rem; font-size: 1.15rem; line-height: 1; white-space: normal }
  .figures { gap: 0.6rem }
  .figures div { flex-direction: column; gap: 0; line-height: 1 }
  .figures dt { font-size: 0.75rem }
  .figures dd { font-size: 1.2rem }
  .objectives dt, .objectives dd { font-size: 0.82rem }
}

/* Tiny header. */
@media (max-width: 22rem) {
  header { gap: 0.2rem }
  .figures { gap: 0.4rem }
  .figures dt, .objectives dt, .objectives dd { font-size: 0.7rem }
  .figures dd { font-size: 1rem }
}

/* Small panels. The supper shrinks to one row, and the slots get smaller. */
@media (orientation: portrait), (max-width: 40rem), (max-height: 34rem) {
  aside :global(:is(.supper, .load, .pad)) { padding: 0.4rem 0.5rem }
  aside :global(.supper) { display: flex; align-items: center; gap: 0.3rem }
  aside :global(.supper h2) { display: none }
  aside :global(.supper svg) { flex: none; width: 3.2rem }
  aside :global(.supper p) { flex-direction: column; font-size: 0.85rem; line-height: 1.1 }
  aside :global(.supper small) { font-size: 0.8rem }
  aside :global(.load div) { grid-template-columns: repeat(var(--slots), 2.1rem); gap: 0.1rem }
  aside :global(.load h2) { font-size: 0.65rem }
}

/* Narrow side. The five nights and the plan's five buttons have to fit it, even with a scroll bar. */
@media (orientation: landscape) and (max-width: 40rem) {
  aside :global(.story), aside :global(.tonight) { padding-inline: 0.3rem }
  main :global(.planner button) { font-size: 0.8rem }
  main :global(.planner .offer) { font-size: 0.7rem }
  main :global(.planner small) { font-size: 0.6rem }
}

/* No plate. The briefing does without its picture. */
@media (orientation: portrait), (max-height: 46rem) {
  aside :global(.story) { justify-content: space-evenly }
  aside :global(.story svg) { display: none }
}
