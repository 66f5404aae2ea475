#stage {
  display: block;
  width: 100%;
  height: 100%;
  overflow: visible;
  touch-action: none;
  user-select: none;
  -webkit-user-select: none;
}

#tray > rect {
  fill: #ffffff08;
  stroke: #ffffff17;
  stroke-width: 0.025;
}

.counts { color: var(--haze); }
