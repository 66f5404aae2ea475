#stage {
  display: block;
  width: 100%;
  height: 100%;
  overflow: visible;
  font-size: 15px;
  touch-action: none;
  user-select: none;
  -webkit-user-select: none;
}

/* The whole drawing is small on a phone, so its figures are set larger. */
@media (width < 32rem), (height < 32rem) {
  #stage { font-size: 20px; }

  /* Any larger, and these would be taller than a row in the tray. */
  .row-counts { font-size: 17px; }
}

#tray > rect {
  fill: #ffffff08;
  stroke: #ffffff17;
  stroke-width: 0.025;
}

.counts,
.row-counts { color: var(--haze); }

.plaque {
  fill: var(--haze);
  font-size: 15px;
  text-anchor: middle;
}

@media (orientation: portrait) and (width < 32rem) {
  .solved { font-size: 28px; }
}

.cheer {
  fill: var(--brass);
  font: italic 58px var(--font-heading);
}

@media (prefers-reduced-motion: no-preference) {
  .cheer { animation: arrive 0.5s cubic-bezier(0.2, 1.5, 0.4, 1); }
}

@keyframes arrive {
  from { opacity: 0; transform: scale(0.5); }
}

@media (forced-colors: active) {
  .plaque,
  .cheer { fill: CanvasText; }
}
