svg { position: absolute; inset: 0; width: 100%; height: 100%; overflow: visible; }
polyline { fill: none; stroke-linejoin: round; vector-effect: non-scaling-stroke; }
polyline.shown { stroke: var(--basis); stroke-width: 2.25; }
polyline.other { stroke: var(--other-basis); stroke-width: 1.5; stroke-dasharray: 4 3; }
.gap { --fill: color-mix(in srgb, var(--redrawn) 28%, transparent); fill: var(--fill); }

.legend { margin-bottom: 0.6rem; }
.cursor, .marker { position: absolute; inset-block: 0; pointer-events: none; }
.cursor { border-left: 1px solid var(--basis); }
.marker { border-left: 1px dotted var(--input); }
.marker span { position: absolute; bottom: 100%; translate: -50%; pointer-events: auto; cursor: help; }

.labels button { border-left: 1px solid var(--border); border-radius: 0; justify-content: center; text-align: center; }
.labels button:hover { background: var(--secondary); }
