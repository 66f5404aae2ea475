.glue {
  fill: #f7e9c8;
  opacity: 0.72;
}

text {
  fill: currentColor;
  font-size: 15px;
  font-weight: 600;
  font-variant-numeric: tabular-nums;
  text-anchor: middle;
  dominant-baseline: central;
}
