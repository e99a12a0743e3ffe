@import "stet/look";

@palette { color: #6248c9; gray: warm }

:root {
  --font-size: 14px;
  --serif: "Iowan Old Style", Charter, Georgia, serif;
  --glide: 0.3s ease-out;
  --axis-width: 2.4rem;

  --hire: light-dark(#2f9470, #4cbb92);
  --departure: light-dark(#d4503f, #ee7767);
  --other-exit: light-dark(#8a4a68, #c78fae);
  --transfer: light-dark(#4a8fd0, #69a9e6);
  --redrawn: light-dark(#dd9a1c, #eab545);
  --aged: light-dark(#a39d94, #7f7a73);
}

@media (prefers-reduced-motion: reduce) { :root { --glide: 0s; } }

html, body { background: light-dark(#f6f4ef, #131211); }

/* Totals are drawn in ink as they were, and in violet once they've been restated. */
main {
  --basis: light-dark(#37414f, #c5ccd6);
  --other-basis: var(--primary-text);
  display: grid;
  grid-template-columns: minmax(0, 1fr);
  gap: 0.85rem;
  max-width: 96rem;
  margin-inline: auto;
  padding: 1rem clamp(0.6rem, 2vw, 1.75rem) 3rem;
  font-variant-numeric: tabular-nums;
}

main.restated { --basis: var(--primary-text); --other-basis: light-dark(#37414f, #c5ccd6); }

/* Scrolling. These are all the margins that keep things clear of the toolbar, which sticks to the
   top of the window. Where two apply, the later one wins. */

/* The browser scrolls a focused control by itself, so nothing is measured first. These clear a
   phone's toolbar, which is the tallest, and has one more line while a reason is unticked. */
:where(main > :not(.toolbar) *) { scroll-margin-top: 11.5rem; }
:where(.toolbar:has(.with-reasons) ~ * *) { scroll-margin-top: 13.7rem; }

/* A jump to a panel measures the toolbar (jumps.stet). The 9rem is only for an address that ends in
   a panel's id, such as /#bridge. */
.panel { scroll-margin-block: var(--below-toolbar, 9rem) 1rem; }

/* This is room for the masthead too, so a jump up to the headline shows the top of the page. The
   measure wouldn't do, since that jump changes the selection, and so the toolbar's height. */
#headline { scroll-margin-top: 20rem; }

.flow-hire { --fill: var(--hire); }
.flow-departure { --fill: var(--departure); }
.flow-other_exit { --fill: var(--other-exit); }
.flow-transfer_in, .flow-transfer_out { --fill: var(--transfer); }
.flow-aged_in, .flow-aged_out { --fill: var(--aged); }

/* Redrawing is hatched, since nobody really went anywhere. */
.flow-redrawn_in, .flow-redrawn_out {
  --pale: color-mix(in srgb, var(--redrawn) 45%, var(--card));
  --fill: repeating-linear-gradient(135deg, var(--redrawn) 0 3px, var(--pale) 3px 6px);
}

mark { padding: 0 0.25em; border-radius: 3px; background: var(--warning-soft); color: var(--warning); }

.masthead { display: flex; flex-wrap: wrap; align-items: center; gap: 0.5rem; }
.masthead hgroup { margin-right: auto; }
.masthead h1 { font: 600 1.7rem / 1.15 var(--serif); letter-spacing: -0.01em; }
.masthead p { margin: 0; color: var(--muted-foreground); }

#headline { margin: 0; outline: none; font: 1.3rem / 1.35 var(--serif); }
#headline small { display: block; color: var(--foreground); font: italic 1rem / 1.35 var(--serif); }
#headline button { font: 600 0.95rem var(--font-sans); }

.panel {
  --background: var(--card);
  outline: none;
  display: flex;
  flex-direction: column;
  gap: 0.5rem;
  min-width: 0;
  padding: 0.85rem 1rem;
  border: 1px solid var(--border);
  border-radius: 12px;
  background: var(--card);
}

.panel > header { display: flex; flex-wrap: wrap; align-items: baseline; gap: 0.1rem 0.75rem; }
.panel h2 { margin: 0 auto 0 0; font: 600 1.1rem / 1.3 var(--serif); }
.panel > header p, .note { margin: 0; color: var(--muted-foreground); font-size: 0.78rem; }

/* A note keeps its room while it isn't needed, so the charts stay put under a brush. */
.note.unneeded { visibility: hidden; }

/* The middle row leaves the sunburst some slack, since its notes change under a brush. */
.charts {
  display: grid;
  grid-template:
    "sunburst timeline service"
    "sunburst bridge leavers" minmax(13rem, 1fr)
    "reasons bridge leavers" / minmax(0, 12fr) minmax(0, 14.5fr) minmax(0, 10.5fr);
  gap: 0.85rem;
}

#sunburst { grid-area: sunburst; }
#timeline { grid-area: timeline; }
#service { grid-area: service; }
#bridge { grid-area: bridge; }
#reasons { grid-area: reasons; }
#leavers { grid-area: leavers; }

@media (width <= 76rem) {
  .charts {
    grid-template:
      "sunburst timeline"
      "sunburst bridge"
      "reasons reasons"
      "service leavers" / minmax(0, 4fr) minmax(0, 5fr);
  }
}

@media (width <= 58rem) {
  .charts { grid-template: "sunburst" "timeline" "bridge" "reasons" "service" "leavers" / minmax(0, 1fr); }
}

/* A legend also reads out the figures under the pointer. */
.legend {
  display: flex;
  flex-wrap: wrap;
  gap: 0.1rem 0.8rem;
  margin: 0;
  padding: 0;
  color: var(--muted-foreground);
  font-size: 0.75rem;
  list-style: none;
}

.legend li { margin: 0; white-space: nowrap; }
.legend b { color: var(--foreground); }
.legend i, .swatch { display: inline-block; width: 0.7rem; height: 0.7rem; margin-right: 0.3rem; border-radius: 2px; background: var(--fill); vertical-align: middle; }
.legend .line { --fill: var(--basis); height: 2px; }
.legend .line.other { --fill: linear-gradient(90deg, var(--other-basis) 40%, transparent 0 60%, var(--other-basis) 0); }

.labels {
  display: grid;
  grid-auto-flow: column;
  grid-auto-columns: minmax(0, 1fr);
  margin: -0.35rem 0 0 var(--axis-width);
  color: var(--muted-foreground);
  font-size: 0.72rem;
  text-align: center;
  white-space: nowrap;
}

.reorg-number {
  display: inline-grid;
  flex: none;
  place-content: center;
  width: 1.15rem;
  height: 1.15rem;
  border-radius: 50%;
  background: var(--redrawn);
  color: #241a03;
  font-size: 0.7rem;
  font-weight: 700;
}

.reorg-number.elsewhere { background: var(--accent); color: var(--muted-foreground); font-weight: 400; }

[role=tabpanel] > .note { margin-top: 0.6rem; }
td > .note { margin-top: 0.2rem; text-wrap: balance; }
:where(.pin-first tr) { --row-background: var(--card); }
.cause { display: flex; align-items: center; gap: 0.5rem; min-width: 9rem; }
.zero { color: var(--muted-foreground); font-weight: 400; }

/* Bars, keys and tags are backgrounds, which a printer would leave out, or cut between sheets. */
main { print-color-adjust: exact; }
.charts > :not(#sunburst) { break-inside: avoid; }

/* A high-contrast theme would paint over them. They keep their colors, and get an edge in its own. */
@media (forced-colors: active) {
  .bar, .column > :not(.foot), .brushed, .legend i, .swatch, .reorg-number { forced-color-adjust: none; }
  .bar, .column > div, .legend :is([class^=flow], .gap), .swatch { box-shadow: inset 0 0 0 1px CanvasText; }
  .bar b, .bar::after { forced-color-adjust: auto; }

  /* A frame round a bar's button would look like a longer bar. */
  button.plain:has(.bar) { border: none; }
}
