.waterfall {
  --gap: 10px;
  flex: 1;
  display: grid;
  grid-auto-flow: column;
  grid-auto-columns: minmax(0, 1fr);
  gap: var(--gap);
  margin: 0;
  padding: 1.25rem 0 0;
  list-style: none;
}

li { position: relative; display: grid; grid-template-rows: minmax(9rem, 1fr) 2.2rem; margin: 0; }
.total { --fill: var(--basis); }
.track { position: relative; grid-row: 1; }
button.track { width: 100%; height: 100%; min-height: 0; border-radius: 2px; }
button.track:hover { background: color-mix(in srgb, var(--basis) 7%, transparent); }
.name { padding-top: 0.35rem; font-size: 0.72rem; line-height: 1.2; text-align: center; }

.bar {
  position: absolute;
  inset: auto 0 var(--base);
  height: max(var(--size), 1px);
  border-radius: 2px;
  background: var(--fill);
  transition: inset var(--glide), height var(--glide), width var(--glide);
}

.bar b { position: absolute; inset: auto -1rem 100%; font-size: 0.8rem; text-align: center; }

@media (width > 40rem) {
  /* A thin line carries each bar's closing level across to the next. */
  li:not(:last-child) .bar::after {
    content: "";
    position: absolute;
    top: 0;
    left: 100%;
    width: var(--gap);
    border-top: 1px solid var(--input);
  }

  li.falling:not(:last-child) .bar::after { top: auto; bottom: 0; }
}

/* On a phone the waterfall lies on its side. */
@media (width <= 40rem) {
  .waterfall { grid-auto-flow: row; gap: 5px; padding: 0 2.8rem 0 0; }
  li { grid-template: 1.5rem / 5.8rem 1fr; }
  .name { padding: 0; align-self: center; text-align: start; }
  .track { grid-column: 2; }
  .bar { inset: 0 auto 0 var(--base); width: max(var(--size), 1px); height: auto; }
  .bar b { inset: 0 auto 0 calc(100% + 4px); line-height: 1.5rem; }
}
