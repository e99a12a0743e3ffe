/* The legend keeps its height whatever it reads out, so the bars stay put under the pointer. */
.legend { display: grid; grid-template-columns: 1fr 1fr; }
.legend .title { grid-area: 1 / 1; }
.legend li:nth-child(3) { grid-area: 2 / 1; }

.bars { position: absolute; inset: 0; display: flex; }
.column { position: relative; flex: 1; min-width: 0; display: flex; flex-direction: column-reverse; align-items: center; }
.column:hover { background: color-mix(in srgb, var(--basis) 7%, transparent); }
.column div { flex: none; width: min(68%, 2.6rem); background: var(--fill); transition: height var(--glide); }

i.other { border: 2px solid var(--other-basis); border-radius: 50%; background: var(--card); }
.column i { position: absolute; width: 9px; height: 9px; translate: 0 50%; transition: bottom var(--glide); }

/* A dot holds its own mark. A bar's is at its foot, where no dot can hide it. */
.column i.marked { display: grid; place-content: center; width: 14px; height: 14px; border-width: 1.5px; font: 10px / 1 var(--font-sans); }
.foot { position: absolute; top: calc(100% + 7px); font-size: 0.8rem; line-height: 1; }

.tag {
  z-index: 1;
  margin-bottom: 6px;
  padding: 0 0.25rem;
  border-radius: 4px;
  background: var(--redrawn);
  color: #241a03;
  font-size: 0.68rem;
  line-height: 1.3;
}

/* There's always room above the labels for the bars' marks. */
.labels { justify-items: center; margin-top: 0.75rem; }
