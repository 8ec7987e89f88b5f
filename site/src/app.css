/* The room is as large as it can be while the whole game still fits in the window. */
main {
  --room-width: min(100vw - 21.5rem, (100dvh - 8rem) * 1000 / 640);
  --side-width: clamp(15.5rem, 100vw - 22rem, 17.5rem);
  display: grid;
  grid-template: "header header" auto "floor side" auto "words planner" 2.75rem / minmax(0, max(var(--room-width), 20rem)) var(--side-width);
  gap: 0.6rem 0.9rem;
  place-content: center;
  min-height: 100dvh;
  padding: 0.5rem;
  font-variant-numeric: lining-nums tabular-nums;
}

header { grid-area: header; display: flex; align-items: center; gap: 1.5rem; height: 2.4rem }
h1 { flex: 1; margin: 0; font-size: 1.9rem; letter-spacing: 0; white-space: nowrap }
h1 em { color: var(--brass) }

/* In an unusually wide font, these give way before the header's buttons are pushed off the page. */
h1, .objectives { min-width: 0; overflow-x: clip }

dl { display: flex; align-items: baseline; gap: 1.5rem; margin: 0 }
dl div { display: flex; align-items: baseline; gap: 0.5rem }
dt { color: var(--faded); font-size: 1rem }
dd { margin: 0; font-size: 1.6rem; font-weight: 700 }
.objectives { flex-direction: column; gap: 0; line-height: 1.1; white-space: nowrap }
.objectives div { gap: 0.3rem }
.objectives dt, .objectives dd { color: var(--faded); font-size: 0.95rem }
.tally dd { color: var(--mint) }
.tally.over dd { color: var(--alarm) }
nav { display: flex }
.tips { color: var(--brass) }

.words { grid-area: words; display: grid; align-content: safe center; font-size: 1.1rem; line-height: 1.1; text-align: center }
.words p { margin: 0 }
.summary { color: var(--chill); font-weight: 700 }
.advice { font-style: italic }
.floor { grid-area: floor; align-self: center }

/* This is as tall as the room, or taller if the room is small, however many requests there are. */
aside { grid-area: side; display: flex; flex-direction: column; gap: 0.6rem; min-height: min(100dvh - 8rem, 31rem); contain: size; overflow-y: auto }

/* A small header has room for the title or for the figures, but not for both. */
@media (max-width: 56rem), (max-height: 34rem), (orientation: portrait) {
  header { gap: 0.4rem; justify-content: space-between }
  h1 { font-size: 1.5rem }
  header:not(.ready) h1, header.ready .figures { display: none }
  .figures { gap: 0.9rem }
  .figures dt { font-size: 0.85rem }
  .figures dd { font-size: 1.3rem }
  .words { font-size: 0.9rem }
}

@media (max-width: 34rem) {
  h1 { flex: 0 1 6.5rem; font-size: 1.15rem; line-height: 1; white-space: normal }
  .figures { gap: 0.6rem }
  .figures div { flex-direction: column; gap: 0; line-height: 1 }
  .figures dt { font-size: 0.75rem }
  .figures dd { font-size: 1.2rem }
  .objectives dt, .objectives dd { font-size: 0.82rem }
}

@media (max-width: 22rem) {
  header { gap: 0.2rem }
  .figures { gap: 0.4rem }
  .figures dt, .objectives dt, .objectives dd { font-size: 0.7rem }
  .figures dd { font-size: 1rem }
}

/* Where the side won't fit beside the room, it goes below. */
@media (orientation: portrait), (max-width: 34rem) {
  main { grid-template: "header header" "floor floor" "words planner" "side side" / minmax(0, 36.75rem) 7.25rem; gap: 0.3rem; align-content: start }
  .words { line-height: 1 }
  main.planning { grid-template-areas: "header header" "floor floor" "planner planner" "words words" "side side" }
  .floor { justify-self: center; width: min(100%, (100dvh - 6.75rem) * 1000 / 640) }
  aside { flex-flow: row wrap; gap: 0.4rem; min-height: 0; contain: none; overflow: visible }
}

/* A finger on the room draws, so the room always leaves some of the window to scroll by. */
@media (orientation: portrait) {
  .floor { width: min(100%, max((100dvh - 11.6rem) * 640 / 1000, 17rem), (100dvh - 3.75rem) * 640 / 1000) }
}
