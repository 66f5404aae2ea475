.cluster {
  cursor: grab;
  outline: none;
  -webkit-tap-highlight-color: transparent;
}

.cluster:hover :global(.glue) { opacity: 0.95; }

.cluster.hinted :global(.glue) {
  fill: var(--brass);
  stroke: var(--brass);
  stroke-width: 0.12;
  opacity: 1;
}

.cluster:focus-visible :global(.glue),
.in-hand :global(.glue) {
  fill: white;
  stroke: white;
  stroke-width: 0.07;
  opacity: 1;
}

.cluster.lifted {
  cursor: grabbing;
  opacity: 0;
}

.left-over { opacity: 0.5; }
.in-hand { pointer-events: none; }
.in-hand.blocked { opacity: 0.7; }
.in-hand.blocked :global(.glue) { fill: var(--bad); stroke: var(--bad); }

.footprint {
  fill: #ffffff21;
  stroke: #ffffff8c;
  stroke-width: 0.03;
}

/* White glue is lost on a light theme's tray. This blue shows there, and in the dark frame too. */
@media (forced-colors: active) {
  .cluster:focus-visible :global(.glue),
  .in-hand :global(.glue) { fill: #1a6bff; stroke: #1a6bff; stroke-width: 0.2; }
}
