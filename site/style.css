/*
Each part of the page has its rules together, followed by what changes in other windows.

A limit in px is about the device. Under 760px wide is a phone, and under 540px high is a phone on
its side, where the bars are rearranged and the ticket loses its request.

A limit in em is about room for words, so it grows with the browser's text. At the usual 16px,
33.75em is 540px too. With large text, it gives a laptop the compact cards, marks and findings,
without the rest of a phone's layout.
*/

@import "stet/look";

@palette { color: #ffc94d; gray: cool }

:root {
  --font-sans: ui-rounded, "Trebuchet MS", system-ui, sans-serif;
  --font-heading: Rockwell, "Roboto Slab", Georgia, "DejaVu Serif", serif;
  --radius: 12px;
  --ink: #14262e;
  --slate: #223f4a;
  --cream: #fbf3df;
  --mist: #a9c1c7;
  --gold: #ffc94d;
  --good: #5fd3a0;
  --bad: #ff8787;
  --sky: #a5d1f2;
}

body { margin: 0; background: var(--ink) }

.game {
  display: grid;
  grid-template: auto minmax(14rem, 1fr) auto / minmax(0, 1fr);
  height: 100dvh;
  color: var(--cream);
  background: var(--ink);
}

.bad { color: var(--bad) }

.stars { display: inline-flex; color: rgb(130 140 140 / 0.45) }
.stars span { display: flex }
.stars svg { width: 1em; height: 1em; fill: currentColor }
.stars .earned { color: #f5a800 }

/* The bar above the picture */

.game > header { display: flex; align-items: center; gap: 1rem; padding: 0.5rem 1rem }

/* The title takes two lines where a touch screen's larger buttons need its room. */
h1 { margin: 0; font-size: 1.35rem; line-height: 1 }

.toolbar { display: flex }
.order-book { display: flex; flex: 1; justify-content: center; gap: 0.25rem }

.order-book button {
  display: grid;
  grid-template-columns: auto auto;
  align-items: center;
  gap: 0 0.45rem;
  padding: 0.3rem 0.6rem;
  border-radius: 10px;
  font-size: 0.8rem;
  white-space: nowrap;
}

.order-book button:hover { background: var(--slate) }
.order-book [aria-current="true"] { background: var(--slate); box-shadow: inset 0 -3px 0 var(--gold) }
.order-book .portrait { grid-row: span 2; font-size: 1.5rem }
.order-book .stars { font-size: 0.65rem }

/* The names give way to the portraits. At 16px, 73.75em is 1180px. */
@media (width < 73.75em) {
  .order-book button { grid-template-columns: auto; justify-items: center; padding: 0.1rem 0.3rem 0.35rem }
  .order-book .portrait { grid-row: auto; font-size: 1.15rem }
  .order-book .name { display: none }
  .order-book .stars { font-size: 0.55rem }
}

@media (width < 760px) {
  .game > header { flex-wrap: wrap; justify-content: space-between; gap: 0; padding: 0.25rem 0.75rem }
  h1 { flex: 1; font-size: 1.1rem }
  .order-book { order: 1; flex-basis: 100%; justify-content: space-between; gap: 0 }
  .order-book button { flex: 0 1 3.4rem; padding-inline: 0 }
}

/* A phone on its side has no height to spare. */
@media (height < 540px) and (width >= 540px) {
  .game > header { flex-wrap: nowrap; gap: 0.75rem; padding-block: 0 }
  h1 { flex: initial }
  .order-book { order: 0; flex-basis: auto; justify-content: center }
}

/* On a small one, the title gives its room to the buttons. Screen readers still have it. */
@media (height < 540px) and (540px <= width < 680px) {
  h1 { position: absolute; clip-path: inset(50%) }
  .order-book { justify-content: start }
}

/* The picture, and the marks that lie over it */

.stage { position: relative; overflow: hidden }
.picture, canvas { position: absolute; inset: 0; width: 100%; height: 100% }

.picture, .big-button, .big-button button {
  cursor: pointer;
  touch-action: none;
  user-select: none;
  -webkit-user-select: none;
  -webkit-tap-highlight-color: transparent;
}

/* This corner is far from the bars and the roller, and the word is small enough to miss the roll. */
.notice {
  position: absolute;
  inset: auto 0 0 auto;
  margin: 0;
  padding: 0.05em 0.35em;
  border-top-left-radius: 0.5em;
  font: 700 clamp(0.8rem, 2.1vw, 1.75rem) / 1.15 var(--font-heading);
  color: var(--ink);
  background: var(--cream);
  pointer-events: none;
}

.new-best, .practice, .turned { padding: 0.1rem 0.6rem; border-radius: 1rem; font-size: 0.8rem; font-weight: 700; background: var(--gold) }
.practice { color: var(--ink); background: var(--good) }
.turned { color: var(--ink); background: var(--sky) }
.marks { position: absolute; inset: auto auto 0.4rem 0.5rem; display: grid; justify-items: start; gap: 0.2rem; pointer-events: none }

/* Smaller marks stay off the roll, and fit in the review's heading. */
@media (height < 33.75em), (width < 760px) {
  .new-best, .practice, .turned { padding: 0 0.4rem; font-size: 0.7rem; line-height: 1.3 }
  .marks { bottom: 0.25rem; left: 0.25rem; gap: 2px }
}

/* The two cards, which are the ticket and the review */

/* The look's text is larger on a touch screen, where a card has even less room for it. */
.paper {
  position: absolute;
  display: grid;
  gap: 0.4rem;
  padding: 1rem 1.25rem;
  border-radius: var(--radius);
  font-size: 0.875rem;
  color: var(--ink);
  background: var(--cream);
  box-shadow: 0 8px 30px rgb(0 0 0 / 0.35);
}

.paper :is(h2, p) { margin: 0 }
.paper h2 { font-size: 1.3rem }
.paper q { font-style: italic }
.paper kbd { color: var(--ink); background: #e6d8b8; border-color: #b9a87f }

/* On a small screen they're compact, so that the review doesn't cover the bed. */
@media (height < 33.75em), (width < 760px) and (height < 720px) {
  .paper { gap: 0.1rem; padding: 0.4rem 0.75rem }
  .paper :is(h2, q, p, b) { font-size: 0.8rem }
}

/* The ticket, which ends in advice for a beginner or in the saved best */

.ticket {
  inset: auto auto 1.25rem 1.25rem;
  width: min(29rem, 100% - 2.5rem);
  pointer-events: none;
}

.ticket .task { font-weight: 700; line-height: 1.2 }
.ticket :is(.advice, .saved-best) { padding-top: 0.5rem; border-top: 2px dashed #d9c9a3; font-size: 0.9rem }
.ticket .feed { display: flex; align-items: center; justify-content: space-between; gap: 0.4rem }
.ticket button { flex: 0 0 5rem; padding: 0.2rem; font-size: 0.8rem; line-height: 1.2; white-space: normal; pointer-events: auto }
.ticket .feed button { color: var(--ink); background: #e6d8b8; border-color: #b9a87f }
.ticket .feed [aria-pressed="true"] { background: var(--sky) }

/* The mark hangs outside the ticket, so that the button doesn't move when it appears. */
.ticket .turned { position: absolute; inset: auto auto calc(100% - 0.3rem) 0.75rem }
.limit { color: #c92a2a }

@media (orientation: portrait) {
  .ticket { inset: 4.25rem auto auto 0.75rem; width: min(29rem, 100% - 1.5rem) }
  .ticket .turned { inset: calc(100% - 0.3rem) 0.75rem auto auto }
}

@media (height < 540px) and (width >= 540px) {
  .ticket { inset: auto auto 0.4rem 0.5rem; width: min(29rem, 55%) }
  .ticket q { display: none }
}

@media (height < 33.75em), (width < 760px) and (height < 720px) {
  .ticket :is(.advice, .saved-best) { padding-top: 0.2rem; font-size: 0.8rem }
  .ticket button { min-height: 0; padding-block: 0; font-size: 0.75rem }
}

@media (width < 360px), (width < 760px) and (height < 600px) {
  .ticket p { font-size: 0.75rem; line-height: 1.3 }
}

/* A ticket that offers a replay, which has to keep clear of the roller and the spindle */

.offers-replay .saved-best { display: flex; align-items: center; justify-content: space-between; gap: 0.4rem }

/* On a taller phone it stays at the top, and is tight enough to end above the roller. */
@media (width < 520px) and (720px <= height < 840px) {
  .offers-replay { gap: 0.2rem; padding: 0.5rem 0.75rem }
  .offers-replay h2 { font-size: 1.05rem }
  .offers-replay .saved-best { padding-top: 0.3rem; font-size: 0.8rem }
}

/* Where the cards are compact, it goes to the bottom instead, with its mark above it. */
@media (height < 33.75em), (width < 760px) and (height < 720px) {
  .offers-replay { top: auto; bottom: 0.25rem; padding-block: 0.3rem }
  .offers-replay .turned { inset: auto auto calc(100% - 0.3rem) 0.75rem }
}

/* On the smallest phones, it also leaves out the request. */
@media (width < 360px), (width < 760px) and (height < 600px) {
  .offers-replay q { display: none }
}

/* The review */

.review {
  inset: 1rem 0 auto;
  width: min(34rem, 100% - 1.5rem);
  margin-inline: auto;
  animation: drop-in 350ms ease-out;
}

.review header { display: flex; flex-wrap: wrap; align-items: center; gap: 0.25rem 0.75rem }
.review .stars { margin-inline-start: auto; font-size: 1.6rem }
.review .least { flex: 1 1 100%; text-align: end }
.review q { font-size: 1.05rem }
.review dl { display: grid; grid-template-columns: 1fr 1fr; gap: 0.6rem; margin: 0.4rem 0 0 }
.review dl > div { padding: 0.5rem 0.75rem; border-radius: 8px; background: #d5efd9 }
.review dl > .costly { background: #ffdcd2 }
.review :is(dt, small, .least) { font-size: 0.8rem; color: #3f5860 }
.review dd { display: grid; margin: 0; color: var(--ink) }

@keyframes drop-in { from { translate: 0 -2rem; opacity: 0 } }

@media (orientation: portrait) {
  .review dl { grid-template-columns: 1fr }
}

@media (height < 33.75em), (width < 760px) and (height < 720px) {
  .review { top: 0.4rem; width: min(44rem, 100% - 1.5rem); line-height: 1.25 }
  .review header { gap: 0 0.4rem }
  .review .least { flex: 0 1 auto }
  .review q { font-size: 0.8rem }
  .review .stars { font-size: 1.1rem }
  .review dl { grid-template-columns: 1fr 1fr; gap: 0.4rem; margin: 0 }
  .review dl > div { padding: 0.1rem 0.5rem }
  .review dd { display: flex; flex-wrap: wrap; gap: 0 0.5rem }
}

/* The help */

.help { width: min(38rem, 100% - 1.5rem); max-width: none; padding-bottom: 0; color: var(--cream); background: var(--slate) }
.help :is(ol, ul) { display: grid; gap: 0.4rem; margin-block: 0.75rem }
.help ol { padding-inline-start: 1.25rem }
.help ol b { color: var(--gold) }
.help ul { padding: 0; list-style: none }

/* The focus starts on its button, which would otherwise scroll the help to its end. */
.help footer {
  position: sticky;
  bottom: 0;
  display: flex;
  align-items: center;
  justify-content: space-between;
  padding-block: 0.75rem;
  white-space: pre-wrap;
  background: inherit;
}

.swatch {
  display: inline-block;
  width: 5rem;
  margin-inline-end: 0.25rem;
  border-radius: 1rem;
  text-align: center;
  color: var(--ink);
}

.swatch-foam { background: var(--cream) }
.swatch-padding { background: #b9a4f0 }
.swatch-springs { background: #ffd978 }
.swatch-pillow { background: #7fdcd0 }
.swatch-pea { background: #7cc644 }

/* The bar under the picture */

.controls {
  display: grid;
  grid-template-columns: 1fr minmax(12rem, 22rem) 1fr;
  align-items: center;
  gap: 0.5rem 2rem;
  padding: 0.7rem 1rem 0.9rem;
}

.afterward { display: flex; align-items: center; justify-content: center; gap: 1rem; height: 5rem; padding: 0 1rem }
.afterward button { height: 3rem; padding-inline: 1.5rem; border-radius: 2rem; font-size: 1.05rem }
.afterward .skip { margin-inline-start: auto }

.heat { justify-self: end; width: min(16rem, 100%) }
.heat span, .figures dt { font-size: 0.8rem; font-weight: 400; white-space: nowrap }
.heat:not(.bad) span, .figures dt { color: var(--mist) }
.heat [role="meter"] { margin-top: 0.25rem; overflow: hidden; border-radius: 1rem; background: var(--slate) }
.heat [role="meter"] div { height: 0.9rem; background: #ff8a4c; transition: width 60ms linear }

.big-button button {
  display: block;
  width: 100%;
  height: 3.4rem;
  border-radius: 2rem;
  font-size: 1.2rem;
  font-weight: 700;
  text-align: center;
  color: var(--ink);
  background: var(--gold);
  box-shadow: 0 5px 0 #b07d12;
  transition: translate 60ms, box-shadow 60ms;
}

.big-button .down { translate: 0 5px; box-shadow: 0 0 0 #b07d12 }
.big-button .hot { background: var(--bad) }

.figures { display: flex; gap: 1.75rem; margin: 0 }
.figures dd { margin: 0; font-size: 1.35rem; font-weight: 700; white-space: nowrap }

@media (width < 760px) {
  .controls { grid-template-columns: minmax(0, 1fr) auto; gap: 0.5rem 1rem }
  .big-button { grid-area: 2 / 1 / 3 / 3 }
  .figures { gap: 0.9rem }
  .figures dd { font-size: 1.05rem }
}

@media (width < 520px) {
  .afterward { gap: 0.5rem; padding-inline: 0.5rem }
  .afterward button { padding-inline: 0.75rem; font-size: 0.95rem }
}

@media (width < 400px) {
  .controls { column-gap: 0.5rem; padding-inline: 0.75rem }
  .figures { gap: 0.6rem }
  .afterward { gap: 0.25rem; padding-inline: 0.25rem }
  .afterward button { padding-inline: 0.55rem; font-size: 0.85rem }
}

@media (height < 540px) and (width >= 540px) {
  .controls { grid-template-columns: 1fr minmax(11rem, 16rem) auto; gap: 1rem; padding-block: 0.2rem 0.45rem }
  .big-button { grid-area: auto }
  .big-button button, .afterward button { height: 2.5rem; font-size: 1rem }
  .figures dd { font-size: 1rem }
  .afterward { height: 3.25rem }
}

@media (height < 540px) and (540px <= width < 680px) {
  .controls { column-gap: 0.6rem; padding-inline: 0.75rem }
  .figures { gap: 0.6rem }
}

/* A replay, and its findings */

.game.replaying { grid-template-rows: auto minmax(0, 1fr) auto auto }
.game.replaying .picture { cursor: default }

.findings { display: flex; flex-wrap: wrap; align-items: center; gap: 0.2rem; padding: 0.3rem 0.5rem 0; font-size: 0.75rem }
.findings :is(h2, h3, p) { margin: 0; font: inherit; color: var(--mist) }
.findings h2 { display: none }
.findings button { min-height: 1.5rem; padding: 0 0.4rem; font-size: inherit; font-weight: 400; white-space: nowrap; background-color: var(--slate) }

/* A wide window has room for the findings beside the picture. */
@media (width >= 540px) and (orientation: landscape) {
  .game.replaying { grid-template: auto minmax(0, 1fr) auto / minmax(0, 1fr) auto }
  .game > :is(header, footer) { grid-column: 1 / -1 }
  .findings { flex-flow: column; align-items: stretch; gap: 2px; overflow-y: auto; padding-block: 0 }
  .findings button { flex: none }
}

@media (width >= 760px) and (height >= 33.75em) {
  .findings { gap: 0.4rem; padding: 0.5rem 1rem 0; font-size: 0.9rem }
  .findings h2 { display: block; font: 700 1.1rem var(--font-heading); color: var(--cream) }
  .findings button { min-height: 2.25rem; padding-inline: 0.75rem }
}

/* A replay's bar */

.replay-buttons { display: flex; gap: 0.5rem }
.replay-buttons :not(.primary) { background-color: var(--slate) }
.replay-buttons button { flex: 1 1 auto; height: 2.75rem; padding-inline: 0.5rem; border-radius: 2rem }

.timeline {
  display: grid;
  grid-column: 1 / -1;
  grid-template-columns: auto 1fr;
  align-items: center;
  column-gap: 0.5rem;
}

.timeline b { font-variant-numeric: tabular-nums; white-space: nowrap }
.legend { display: flex; justify-self: end; gap: 0.6rem; margin: 0; padding: 0; font-size: 0.8rem; list-style: none }
.legend li { margin: 0; white-space: nowrap }
.timeline .pressed { color: var(--good) }
.timeline .dented { color: #ff6b9d }
.timeline .overheated { color: #ffa94d }

/* The track stops half a thumb from each end, so that the thumb's middle points at the moment. */
.track { --thumb: 12px; position: relative; grid-column: 1 / -1; height: 2rem }
.track svg, .track input { position: absolute; inset: 0; margin: auto }
.track svg { width: calc(100% - var(--thumb)); height: 18px; fill: currentColor; background: var(--slate) }
.track g { fill: currentColor }
.track input { width: 100%; height: 100%; appearance: none; background: none; cursor: pointer; touch-action: none }
.track input::-webkit-slider-runnable-track { height: auto; background: none }
.track input::-moz-range-track { background: none }
.track input::-webkit-slider-thumb { appearance: none; width: var(--thumb); height: 1.75rem; margin: 0; border: 2px solid var(--ink); border-radius: 6px; background: var(--cream) }
.track input::-moz-range-thumb { box-sizing: border-box; width: var(--thumb); height: 1.75rem; border: 2px solid var(--ink); border-radius: 6px; background: var(--cream) }

@media (width < 760px) {
  .replay-bar { row-gap: 0.2rem; padding-block: 0.3rem 0.5rem }
  .replay-buttons { grid-area: 3 / 1 / 4 / 3 }
  .replay-buttons button { height: 2.25rem }
  .timeline b, .legend { font-size: 0.75rem }
}

@media (height < 540px) and (width >= 540px) {
  .replay-bar { row-gap: 0; padding-block: 0.1rem 0.25rem }
  .replay-buttons { grid-area: auto }
  .replay-buttons button { height: 2.25rem }
  .timeline { grid-template-columns: 6.75rem 1fr auto }
  .timeline b { font-size: 0.75rem }
  .track { grid-area: 1 / 2 }
  .legend { display: grid; gap: 0; font-size: 0.65rem; line-height: 1 }
}

/* High contrast replaces every color and drops backgrounds, so shapes and its own colors stand in. */
@media (forced-colors: active) {
  .stars, .stars .earned { color: inherit }
  .stars :not(.earned) svg { fill: none }

  .order-book button[aria-current="true"], .ticket .feed [aria-pressed="true"] {
    forced-color-adjust: none;
    color: HighlightText;
    background: Highlight;
    outline-color: CanvasText;
    box-shadow: none;
  }

  .heat [role="meter"] { outline: 1px solid CanvasText }
  .heat [role="meter"] div { forced-color-adjust: none; background: CanvasText }

  /* These are keys to colors that stay, on the track and in the picture. */
  .legend, .swatch { forced-color-adjust: none }
  .legend { background: var(--ink); box-shadow: 0 0 0 2px var(--ink) }
}
