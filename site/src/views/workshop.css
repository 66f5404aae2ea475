.drawing {
  --spot: min(3rem, 9.5vw, 9dvh);
  display: flex;
  justify-content: center;
  gap: 0.2rem;
  padding: 0.8rem 0;
  border-radius: var(--radius);
  background: var(--well);
}

.column {
  position: relative;
  display: grid;
  border-radius: var(--spot);
  background: #a9cfff0d;
}

.column:hover { background: #a9cfff24; }
.column:has(:focus-visible) { outline: 2px solid var(--chalk); }

.spot {
  width: var(--spot);
  height: var(--spot);
  border-radius: 50%;
  background: #ffffff38;
  scale: 0.14;
  transition: scale 0.15s;
}

.spot[data-color] {
  background: radial-gradient(circle at 36% 30%, #fffa, #fff1 32%, #0b103000 55%, #0b103099) currentColor;
  scale: 0.92;
}

/* The thumb is one spot high, so that each of its stops is over a spot. */
.column input {
  position: absolute;
  inset: 0;
  width: 100%;
  height: 100%;
  margin: 0;
  appearance: none;
  opacity: 0;
  writing-mode: vertical-lr;
  direction: rtl;
  cursor: pointer;
  touch-action: none;
}

.column input::-webkit-slider-thumb { appearance: none; width: var(--spot); height: var(--spot); }
.column input::-moz-range-thumb { width: var(--spot); height: var(--spot); }

.options,
.actions {
  display: flex;
  flex-wrap: wrap;
  justify-content: center;
  gap: 0.6rem 1.5rem;
}

.actions { gap: 0.6rem; }
.actions button { min-height: 2.75rem; padding-inline: 1.1rem; }
.actions button:not(.primary) { background: #a9cfff1a; }

.summary { margin: 0; color: var(--haze); text-align: center; }
.summary.problem { color: var(--bad); }

/* The dialog is centered, so a longer message would move the sliders from under a finger. */
@media (width < 40rem) {
  .summary { min-height: 2lh; }
}

/* The beads and dots are backgrounds, which forced colors would blank. */
@media (forced-colors: active) {
  .drawing { forced-color-adjust: none; }
  .spot:not([data-color]) { background: var(--chalk); scale: 0.2; }
}
