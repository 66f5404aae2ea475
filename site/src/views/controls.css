.controls {
  grid-area: controls;
  display: grid;
  align-content: start;
  gap: 0.75rem;
}

/* It has room for its longest sentence and a word of help, so that nothing moves when it changes. */
.report {
  display: grid;
  align-content: center;
  min-height: 6.2rem;
  padding: 0.4rem 0.9rem;
  border-left: 3px solid var(--brass);
  border-radius: 0 var(--radius) var(--radius) 0;
  background: #ffffff0d;
  font-size: 1rem;
  line-height: 1.35;
}

.report p { margin: 0; }
.news { display: inline-block; font-weight: 600; }
.helped { color: var(--brass); font-size: 0.85em; }

.report[data-phase="won"] { border-color: var(--good); background: #6fe3ab1f; }
.report[data-phase="missed"] { border-color: var(--bad); background: #ff8f851a; }

.buttons {
  display: flex;
  flex-wrap: wrap;
  gap: 0.5rem;
}

.buttons button { min-width: 2.75rem; min-height: 2.75rem; }

.buttons .icon { flex: 1; background: #a9cfff1a; font-size: 1.1rem; }
.buttons .icon:hover:enabled { background: #a9cfff33; }
.buttons .primary { flex: 1 0 100%; min-height: 3.25rem; font-size: 1.1rem; font-weight: 600; }

@media (orientation: portrait), (height < 32rem) {
  .buttons { flex-wrap: nowrap; gap: 0.35rem; }
  .buttons .icon { flex: none; }
  .buttons .primary { flex: 1; order: 1; min-height: 2.75rem; font-size: 1rem; }
  .controls { gap: 0.35rem; }
  .report { min-height: 3.35rem; padding: 0.15rem 0.6rem; font-size: 0.85rem; line-height: 1.2; }
}

@media (orientation: landscape) and (height < 32rem) {
  .buttons { flex-wrap: wrap; }
  .buttons .icon { flex: 1; min-height: 2.25rem; }
  .buttons .primary { flex: 1 0 100%; order: 0; min-height: 2.5rem; }
}
