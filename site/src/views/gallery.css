h3 {
  margin: 0;
  color: var(--brass);
  font-size: 0.75rem;
  letter-spacing: 0.12em;
  text-transform: uppercase;
}

ul {
  display: grid;
  grid-template-columns: repeat(auto-fill, minmax(min(7.5rem, 28%), 1fr));
  gap: 0.6rem;
  margin: -0.4rem 0 0;
  padding: 0;
  list-style: none;
}

li { margin: 0; }

.level {
  display: grid;
  align-content: start;
  justify-items: center;
  gap: 0.45rem;
  width: 100%;
  height: 100%;
  padding: 0.6rem 0.3rem;
  border: 1px solid #ffffff14;
  border-radius: var(--radius);
  background: #ffffff0a;
  font-size: 0.85rem;
  text-align: center;
  white-space: normal;
}

.level:hover { background: #ffffff1a; }
.level[aria-current] { border-color: var(--brass); }
.level small { margin-top: -0.3rem; color: var(--haze); font-size: 0.72rem; }
.level b { color: var(--good); }

.profiles { width: 86%; }
circle { fill: none; stroke: currentColor; stroke-width: 1px; vector-effect: non-scaling-stroke; opacity: 0.65; }
.solved circle { fill: currentColor; opacity: 1; }

@media (forced-colors: active) {
  /* Stet's look exempts what's current from forced colors, for a background that this card hasn't. */
  .level[aria-current] {
    forced-color-adjust: auto;
    padding: calc(0.6rem - 2px) calc(0.3rem - 2px);
    border: 3px solid Highlight;
    color: ButtonText;
  }

  /* The beads' colors need a dark ground. */
  .profiles { forced-color-adjust: none; border-radius: 4px; background: var(--well); }
  circle { opacity: 1; }
}
