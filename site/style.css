@import "stet/look";

@palette { color: #2b8ca3 }

:root { --font-size: 14px; --hull: #10242e; --brass: #ffd766; }

html, body { height: 100%; overflow: hidden; }

main {
  position: fixed;
  inset: 0;
  display: grid;
  grid-template: auto minmax(0, 1fr) auto / minmax(0, 1fr);
  background: var(--hull);
}

/* The top bar */

/* Where it wraps depends only on the window's width, so nothing that it says can resize the map. */
.top-bar { display: flex; flex-wrap: wrap; align-items: center; gap: 0.125rem 1rem; padding: 0.4rem 1rem; white-space: nowrap; }
.top-bar::after { content: ""; order: 1; width: 100%; }
.year, .crop, .top-bar .segmented { order: 2; }
.title { position: relative; display: flex; flex: 1 1 0; align-items: center; align-self: stretch; gap: 1rem; min-width: 0; }
.title h1 { margin: 0; font: italic 600 1.4rem Georgia, serif; color: var(--brass); user-select: none; }

/* It has the title's spare room, so nothing moves for it, and a second click finds nothing there. */
.undo { position: absolute; left: 11rem; display: flex; align-items: center; gap: 0 0.5rem; height: 30px; min-height: 0; padding: 0 0.5rem; border: 1px solid var(--brass); border-radius: 6px; background: #24404d; color: white; }
.undo:hover { background: #2f5364; }
.undo em { font-family: Georgia, serif; }
.undo span { color: var(--brass); font-weight: 600; }

.trend { width: 110px; height: 26px; border-radius: 4px; background: #ffffff12; fill: #5fb4c4; }

.figures { display: flex; gap: 1.25rem; margin: 0; }
.figures div { display: flex; align-items: baseline; gap: 0 0.45rem; }
.figures dt { color: var(--muted-foreground); }
.figures dd { min-width: 3ch; margin: 0; font-size: 1.15rem; font-weight: 600; font-variant-numeric: tabular-nums; }
.figures div:last-child dd { color: var(--brass); }

.year { display: flex; flex: 1 1 0; gap: 1.25rem; min-width: 0; margin: 0; line-height: 16px; }
.year div { display: flex; gap: 0 0.45rem; }
.year dt { color: var(--muted-foreground); }
.year dd { margin: 0; font-weight: 600; font-variant-numeric: tabular-nums; }
.year .count { color: var(--brass); }
.year .star { margin-inline: 0.2em 0.5em; }
.year .season dt { font-weight: 600; }
.year .spring dt { color: #9fdc7c; }
.year .harvest dt { color: var(--brass); }
.year .drought dt { color: #ffab91; }

/* The map */

.map { position: relative; overflow: clip; touch-action: none; user-select: none; }
.chart, .chart canvas { position: absolute; inset: 0; width: 100%; height: 100%; cursor: grab; outline-offset: -2px; }
.no-gpu { position: absolute; inset: 40% 0 auto; text-align: center; }

/* Signs */

.signpost { position: absolute; }
.sign {
  display: grid;
  justify-items: center;
  gap: 1px;
  margin: 0;
  padding: 3px 7px;
  border-radius: 6px;
  background: #10242ed0;
  color: white;
  font-size: clamp(10.5px, 0.85vw, 14px);
  line-height: 1.15;
  white-space: nowrap;
}
button.sign:hover, .sign[aria-pressed="true"] { background: var(--hull); box-shadow: 0 0 0 1px var(--brass); }
.sign em { font: italic 1.08em/1.1 Georgia, serif; }
.sign small { color: #cfdde2; font-size: 0.92em; }
.sign.market { box-shadow: 0 0 0 1.5px var(--brass); }
.sign .unserved { color: var(--brass); }
.sign .queue, .sign.held em { color: #ffab91; }
/* Beside the size, "Dredge" would make a sign so wide that it met its neighbor. */
.sign.held { text-align: center; }
.held .price { display: block; }
.distant .sign { padding: 1px 3px; font-size: 8px; }
.distant .sign small { display: none; }
.price { padding: 0 4px; border-radius: 4px; }
.price.affordable { background: var(--brass); color: var(--hull); font-weight: 600; }
.swatch { display: inline-block; width: 0.75em; height: 0.75em; border-radius: 2px; }
.star svg { display: block; width: 100%; height: 100%; scale: 1.5; fill: currentColor; }
:is(.sign, .year) .swatch { margin-right: 0.35em; }

/* The bottom bar */

.bottom-bar { display: grid; grid-template-columns: minmax(0, 1fr); gap: 2px; padding: 4px 1rem 6px; }
.boats { display: flex; align-items: center; gap: 2px; height: 30px; overflow: auto hidden; scroll-padding-inline: 36px; scrollbar-width: none; white-space: nowrap; }
.boats > * { flex: none; }
.boats > button { min-height: 100%; }
.boats > .muted { margin-left: auto; padding-left: 1rem; }
.boat-list { position: relative; }
.boat-list > button { position: absolute; top: 0; display: grid; place-items: center; width: 32px; height: 100%; background: #24404d; color: var(--brass); }
.boat-list > .earlier { left: 0; }
.boat-list > .later { right: 0; }
.ends { display: flex; gap: 1px; }

/* Its height is fixed, so that the map doesn't jump in the middle of a drag. */
.news { height: 20px; margin: 0; color: #cfdde2; line-height: 20px; }
.news > :is(button, .muted) { margin-left: 1rem; }
.news strong { color: white; }

/* Any part of the map may have a dock or a sign, so the latest message lies over the news instead. */
.toasts { --toasts-inset: auto var(--clearance) 3px auto; --clearance: 1rem; width: max-content; max-width: calc(100vw - 1rem - var(--clearance)); padding: 0; }
.toast { align-items: center; min-height: 0; margin: 0; padding: 0 0 0 0.6rem; border: 1px solid var(--brass); font-size: 14px; line-height: 20px; }
.toast button:empty { display: none; }
/* This message is put up afresh for each toll, and would flicker. */
.counting .toast { animation: none; }
.toast-dismiss { width: 32px; height: 22px; min-height: 0; margin: 0; }

/* Here a message would reach the button that retires a boat, so that has the end of the line. */
@media (max-width: 1200px) {
  .news > button { float: right; }
  main:has(.news > button) .toasts { --clearance: 8rem; }
}

@media (max-width: 1000px) {
  .news { height: 40px; }
  /* Here there's no room for both. */
  .title:has(.undo) h1 { opacity: 0; }
  .undo { left: 0; }
}

@media (max-width: 880px) {
  .year div { display: grid; justify-content: start; }
  .year .market { grid-template-columns: auto 1fr; }
  .year .name { order: 1; grid-column: span 2; }
  .undo { display: grid; grid-template-columns: auto auto; justify-items: start; align-content: center; }
  .undo strong { grid-row: span 2; }
  .undo :is(em, span) { font-size: 12px; line-height: 13px; }
}

@media (max-width: 760px) {
  .top-bar { column-gap: 0.5rem; }
  .title { flex: 1 0 auto; }
  .crop, .top-bar .segmented { order: 0; }
  .crop { gap: 3px; padding-inline: 4px; }
  .news { height: 60px; }
  .toast { width: calc(100vw - 1rem - var(--clearance)); min-height: 64px; }
  .figures { order: 2; flex: 1 1 260px; min-width: 0; gap: 0.5rem; justify-content: space-between; }
  .year { flex: 1 1 290px; gap: 0.5rem; justify-content: space-between; padding-block: 2px; }
  .figures div { flex-direction: column; line-height: 1.2; }
}

/* Here the figures and the year share a row. */
@media (590px <= width <= 760px) {
  .figures { padding-right: 1.5rem; }
}
