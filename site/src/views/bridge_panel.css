section { container-type: inline-size; }

/* The waterfall lies on its side unless there's room for a label under each bar. */
.waterfall { flex: 1; display: grid; gap: 3px; margin: 0; padding: 0 2.8rem 0 0; list-style: none; }
li { display: grid; grid-template: minmax(1.05rem, 1fr) / 5.8rem 1fr; margin: 0; }
.total { --fill: var(--basis); }
.name { align-self: center; font-size: 0.72rem; line-height: 1.2; }
.track { position: relative; }
button.track { width: 100%; height: 100%; min-height: 0; border-radius: 2px; }
button.track:hover { background: color-mix(in srgb, var(--basis) 7%, transparent); }

.bar {
  position: absolute;
  inset: 0 auto 0 var(--base);
  width: max(var(--size), 1px);
  border-radius: 2px;
  background: var(--fill);
  transition: inset var(--glide), height var(--glide), width var(--glide);
}

.bar b { position: absolute; inset: 50% auto auto 100%; translate: 4px -50%; font-size: 0.8rem; }

@media (width <= 58rem) { li { min-height: 1.6rem; } }

@container (width > 27rem) {
  .waterfall.short {
    grid-auto-flow: column;
    grid-auto-columns: minmax(0, 1fr);
    gap: 10px;
    padding: 1.25rem 0 0;
  }

  .short li { grid-template: minmax(9rem, 1fr) 2.2rem / minmax(0, 1fr); }
  .short .track { grid-row: 1; }
  .short .name { place-self: start center; width: min-content; padding-top: 0.35rem; text-align: center; }
  .short:has(.flow-other_exit) .name { font-size: min(0.72rem, 2.2cqi); }
  .short .bar { inset: auto 0 var(--base); width: auto; height: max(var(--size), 1px); }
  .short .bar b { inset: auto auto 100% 50%; translate: -50%; }

  /* A thin line carries each bar's closing level across to the next. */
  .short li:not(:last-child) .bar::after {
    content: "";
    position: absolute;
    top: 0;
    left: 100%;
    width: 10px;
    border-top: 1px solid var(--input);
  }

  .short li.falling:not(:last-child) .bar::after { top: auto; bottom: 0; }
}
