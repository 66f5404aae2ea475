.plinth { fill: url(#brass); }
.under-curve { fill: #e8b6591c; }
.forecast circle { fill: currentColor; }
.forecast :global(.mark) { stroke: var(--well); }
.tally { color: var(--haze); }

.curve {
  fill: none;
  stroke: var(--brass);
  stroke-width: 0.055;
  stroke-linecap: round;
}

.tube {
  fill: #a9cfff0d;
  stroke: #a9cfff38;
  stroke-width: 0.025;
  transition: fill 0.2s, stroke 0.2s;
}

.slot circle {
  fill: #09111d8c;
  stroke: #e8d3a68c;
  stroke-width: 0.035;
}

.slot[data-color] circle {
  fill: color-mix(in srgb, currentColor 24%, var(--well));
  stroke: currentColor;
  stroke-width: 0.055;
}

.cross circle { fill: #c9261d; stroke: var(--well); stroke-width: 0.03; }
.cross path { stroke: white; stroke-width: 0.05; stroke-linecap: round; }

[data-outcome="exact"] .tally { color: var(--good); }
[data-outcome="exact"] .tube { fill: #6fe3ab14; stroke: #6fe3ab73; }

/* A bin that's short isn't wrong until the pour is over. */
:is([data-outcome="over"], [data-outcome="wrong-colors"], .judged [data-outcome="short"]) .tally {
  color: var(--bad);
}

:is([data-outcome="over"], [data-outcome="wrong-colors"], .judged [data-outcome="short"]) .tube {
  fill: #ff8f8517;
  stroke: #ff8f8573;
}

.judged.filled .curve { stroke: #fff1c9; stroke-width: 0.09; }
.judged.filled .under-curve { fill: #e8b65947; transition: fill 0.6s; }

@media (forced-colors: active) {
  .slot:not([data-color]) circle,
  .curve,
  .judged.filled .curve { stroke: CanvasText; }
}
