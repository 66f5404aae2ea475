.score {
  display: flex;
  flex-wrap: wrap;
  justify-content: center;
  gap: 0 0.7em;
  font-variant-numeric: tabular-nums;
  white-space: nowrap;
}

.complete { color: var(--good); }
.stars { display: inline-flex; align-items: center; gap: 0.25em; }
.star { display: inline-flex; }
.lit { color: var(--brass); }
.lit :global(svg) { fill: currentColor; }
