.controls {
  grid-area: controls;
  display: grid;
  align-content: start;
  gap: 0.75rem;
}

/* It has room for its longest sentences, so that nothing moves when they change. */
.report {
  display: grid;
  align-content: center;
  min-height: 6.2rem;
  padding: 0.4rem 0.9rem;
  border-left: 3px solid var(--brass);
  border-radius: 0 var(--radius) var(--radius) 0;
  background: #ffffff0d;
  font-size: 1rem;
  line-height: 1.35;
}

.report p { margin: 0; }
.news { display: inline-block; font-weight: 600; }
.helped { color: var(--brass); font-size: 0.85em; }

.report[data-phase="won"] { border-color: var(--good); background: #6fe3ab1f; }
.report[data-phase="missed"] { border-color: var(--bad); background: #ff8f851a; }

.buttons {
  display: grid;
  grid-template-columns: repeat(4, minmax(0, 1fr));
  gap: 0.5rem;
}

.buttons button { min-width: 2.75rem; min-height: 2.75rem; }

.buttons :is(.icon, .another) { background: #a9cfff1a; }
.buttons :is(.icon, .another):hover:enabled { background: #a9cfff33; }
.buttons .icon { width: auto; font-size: 1.1rem; }
.buttons .primary { grid-column: span 4; min-height: 3.25rem; font-size: 1.1rem; font-weight: 600; }

/* Words that don't fit take a second line, which the button's height has room for. */
.buttons :is(.primary, .another) { padding: 0 0.4rem; line-height: 1.1; white-space: normal; }
.with-another :is(.primary, .another) { grid-column: span 2; font-size: 0.95rem; }

@media (orientation: portrait), (height < 32rem) {
  .buttons { gap: 0.35rem; }
  .buttons .primary { min-height: 2.75rem; font-size: 1rem; }
  .with-another :is(.primary, .another) { font-size: 0.9rem; }
  .controls { gap: 0.35rem; }
  .report { min-height: 3.35rem; padding: 0.15rem 0.6rem; font-size: 0.85rem; line-height: 1.2; }
}

@media (orientation: landscape) and (height >= 32rem) {
  .controls { position: relative; align-self: start; }
  .helped { position: absolute; inset: calc(100% + 0.75rem) 0 auto; font-size: 0.9rem; }
}

@media (orientation: portrait) {
  .buttons { display: flex; }
  .buttons .primary { flex: 1; order: 2; }
  .buttons .another { flex: 1.2; order: 1; }

  /* Redo and Empty the frame are disabled after a win, so they give up their room. */
  .with-another .icon:nth-last-child(-n + 2) { display: none; }
}

@media (orientation: landscape) and (height < 32rem) {
  .buttons .icon { min-height: 2.25rem; }
  .buttons :is(.primary, .another) { min-height: 2.5rem; }
}

/* Any lower, and this much room would push the buttons off the screen. */
@media (orientation: landscape) and (22rem < height < 32rem) {
  .report { min-height: 6.15rem; }
}

@media (width < 22rem) {
  .report { font-size: 0.78rem; }
}
