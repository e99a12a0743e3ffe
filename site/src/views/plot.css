.plot { position: relative; flex: 1; min-height: 8.5rem; margin: 0.5rem 0 0 var(--axis-width); }
.tick { position: absolute; inset-inline: 0; border-top: 1px solid var(--border); }

.tick span {
  position: absolute;
  right: calc(100% + 0.4rem);
  translate: 0 -50%;
  color: var(--muted-foreground);
  font-size: 0.7rem;
}

.brush { position: absolute; inset: 0; cursor: crosshair; touch-action: pan-y; user-select: none; }

.brushed {
  position: absolute;
  inset-block: 0;
  border-inline: 1.5px solid color-mix(in srgb, var(--basis) 60%, transparent);
  background: color-mix(in srgb, var(--basis) 9%, transparent);
  cursor: ew-resize;
}

.thumbs { margin: -0.4rem 0 -0.3rem var(--axis-width); }
