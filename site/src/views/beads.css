.glue {
  fill: #f7e9c8;
  opacity: 0.72;
}

.mark {
  fill: none;
  stroke: currentColor;
  stroke-width: 0.045;
  stroke-linecap: round;
  stroke-linejoin: round;
}

.engraved { color: #0b103080; }

text {
  fill: currentColor;
  font-weight: 600;
  font-variant-numeric: tabular-nums;
  text-anchor: middle;
  dominant-baseline: central;
}

.glued,
.turned { transition: transform 0.2s cubic-bezier(0.3, 0.8, 0.4, 1); }

/* A carried cluster keeps up with the pointer. */
.glued.carried { transition: none; }

/* This makes a small bead in the tray as easy to press as one in the frame. */
.reach { fill: transparent; }

@media (prefers-reduced-motion: reduce) {
  .glued,
  .turned { transition: none; }
}
