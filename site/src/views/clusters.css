.cluster {
  cursor: grab;
  -webkit-tap-highlight-color: transparent;
}

.cluster.lifted {
  cursor: grabbing;
  opacity: 0;
}

.in-hand { pointer-events: none; }
.in-hand.blocked { opacity: 0.55; }

.footprint {
  fill: #ffffff21;
  stroke: #ffffff8c;
  stroke-width: 0.03;
}
