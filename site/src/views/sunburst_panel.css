.rings { position: relative; width: 100%; max-width: 30rem; margin: auto; }
.rings > svg { display: block; width: 100%; }

g { cursor: pointer; outline: none; }
g:hover { filter: brightness(1.07); }
g:focus-visible path { stroke: var(--foreground); stroke-width: 3; }
g.dimmed path { opacity: 0.4; }
circle { fill: none; stroke: var(--input); stroke-dasharray: 3 5; }

path { stroke: var(--card); stroke-width: 1.5; stroke-linejoin: round; }
.depth-1 { fill: light-dark(oklch(0.72 0.11 var(--hue)), oklch(0.5 0.1 var(--hue))); }
.depth-2 { fill: light-dark(oklch(0.85 0.065 var(--hue)), oklch(0.38 0.065 var(--hue))); }
.depth-3 { fill: light-dark(oklch(0.76 0.1 var(--hue)), oklch(0.48 0.095 var(--hue))); }
.hatched { fill: url(#hatching); }
pattern rect { fill: var(--card); opacity: 0.42; }

text {
  fill: var(--foreground);
  font-size: 11.5px;
  text-anchor: middle;
  dominant-baseline: central;
  pointer-events: none;
  user-select: none;
}

.hub {
  position: absolute;
  inset: 37.5%;
  display: grid;
  place-content: center;
  justify-items: center;
  gap: 0;
  border-radius: 50%;
  color: var(--foreground);
  font-size: 0.78rem;
  line-height: 1.15;
  opacity: 1;
}

.hub:enabled:hover { background: var(--secondary); }
.hub b { font-size: 1.45rem; }
.nobody { position: absolute; inset: 66% 0 auto; text-align: center; }
.other-end { margin: 0; font-size: 0.85rem; text-align: center; }
.nobody button { display: block; margin-inline: auto; }
