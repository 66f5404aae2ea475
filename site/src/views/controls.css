.controls {
  grid-area: controls;
  display: grid;
  align-content: start;
  gap: 0.75rem;
}

/* It has room for its longest sentence, so that nothing moves when it changes. */
.message {
  display: grid;
  align-content: center;
  min-height: 5.2rem;
  margin: 0;
  padding: 0.4rem 0.9rem;
  border-left: 3px solid var(--brass);
  border-radius: 0 var(--radius) var(--radius) 0;
  background: #ffffff0d;
  font-size: 1rem;
  line-height: 1.35;
}

.message[data-phase="won"] { border-color: var(--good); background: #6fe3ab1f; }
.message[data-phase="missed"] { border-color: var(--bad); background: #ff8f851a; }

.buttons {
  display: flex;
  flex-wrap: wrap;
  gap: 0.5rem;
}

.buttons button { min-width: 2.75rem; min-height: 2.75rem; }

.buttons .icon { flex: 1; background: #a9cfff1a; font-size: 1.1rem; }
.buttons .icon:hover:enabled { background: #a9cfff33; }
.buttons .primary { flex: 1 0 100%; min-height: 3.25rem; font-size: 1.1rem; font-weight: 600; }

@media (orientation: portrait), (height < 32rem) {
  .buttons { flex-wrap: nowrap; gap: 0.35rem; }
  .buttons .icon { flex: none; }
  .buttons .primary { flex: 1; order: 1; min-height: 2.75rem; font-size: 1rem; }
  .controls { gap: 0.5rem; }
  .message { min-height: 3.1rem; padding-block: 0.2rem; font-size: 0.85rem; line-height: 1.25; }
}

@media (orientation: landscape) and (height < 32rem) {
  .buttons { flex-wrap: wrap; }
  .buttons .icon { flex: 1; min-height: 2.25rem; }
  .buttons .primary { flex: 1 0 100%; order: 0; min-height: 2.5rem; }
}
