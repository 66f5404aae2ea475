.rim {
  fill: var(--well);
  stroke: url(#brass);
  stroke-width: 0.18;
}

.lane { fill: #ffffff07; }
.dimple { fill: #ffffff2b; }
.gate { fill: var(--well); }

.tip-sign { color: var(--haze); font-size: 15px; opacity: 0.8; }

.tip-sign path {
  fill: none;
  stroke: currentColor;
  stroke-width: 0.05;
  stroke-linecap: round;
  stroke-linejoin: round;
}

/* A wave runs through a heap that has won. */
@media (prefers-reduced-motion: no-preference) {
  .cheering { animation: cheer 0.9s ease-in-out 2; }
}

@keyframes cheer {
  25% { transform: translateY(-0.35px); }
  50% { transform: none; }
}

@media (forced-colors: active) {
  .tip-sign { color: CanvasText; opacity: 1; }
}
