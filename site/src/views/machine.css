.rim {
  fill: var(--well);
  stroke: url(#brass);
  stroke-width: 0.18;
}

.lane { fill: #ffffff07; }
.dimple { fill: #ffffff2b; }
.plinth { fill: url(#brass); }
.under-curve { fill: #e8b6591c; }

.curve {
  fill: none;
  stroke: var(--brass);
  stroke-width: 0.055;
  stroke-linecap: round;
}

.tube {
  fill: #a9cfff0d;
  stroke: #a9cfff38;
  stroke-width: 0.025;
}

.slot {
  fill: #09111d8c;
  stroke: #e8d3a68c;
  stroke-width: 0.035;
}

.tally { color: var(--haze); }
.forecast { fill: currentColor; }

.cross {
  stroke: var(--bad);
  stroke-width: 0.07;
  stroke-linecap: round;
}

[data-outcome="exact"] .tally { color: var(--good); }
[data-outcome="exact"] .tube { fill: #6fe3ab1a; stroke: #6fe3ab80; }
:is([data-outcome="over"], [data-outcome="wrong-colors"]) .tally { color: var(--bad); }
:is([data-outcome="over"], [data-outcome="wrong-colors"]) .tube { fill: #ff8f8517; stroke: #ff8f8573; }
