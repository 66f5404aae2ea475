.glue {
  fill: #f7e9c8;
  opacity: 0.72;
}

/* None of these is like the glue of a cluster that's hinted, in hand or blocked. */
[data-tint="0"] { fill: #1fb6bd; }
[data-tint="1"] { fill: #c9742a; }
[data-tint="2"] { fill: #4f70ff; }
[data-tint="3"] { fill: #b4bccb; }
[data-tint="4"] { fill: #dd3fbb; }
[data-tint="5"] { fill: #7fb524; }
[data-tint="6"] { fill: #b82a42; }
[data-tint="7"] { fill: #8a45e0; }

/* A dark rim keeps a bead clear of glue that's near its own color. */
[data-tint] ~ .turned .marble circle {
  stroke: var(--well);
  stroke-width: 0.025;
}

.mark {
  fill: none;
  stroke: currentColor;
  stroke-width: 0.045;
  stroke-linecap: round;
  stroke-linejoin: round;
}

.engraved { color: #0b103080; }

text {
  fill: currentColor;
  font-weight: 600;
  font-variant-numeric: tabular-nums;
  text-anchor: middle;
  dominant-baseline: central;
}

.glued,
.turned { transition: transform 0.2s cubic-bezier(0.3, 0.8, 0.4, 1); }

/* A carried cluster keeps up with the pointer. */
.glued.carried { transition: none; }

/* This makes a small bead in the tray as easy to press as one in the frame. */
.reach { fill: transparent; }

@media (prefers-reduced-motion: reduce) {
  .glued,
  .turned { transition: none; }
}

/* Forced colors replace what's behind a drawing, but none of the drawing's own colors. */
@media (forced-colors: active) {
  text { fill: CanvasText; }
}
