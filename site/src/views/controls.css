.controls {
  grid-area: controls;
  display: grid;
  align-content: start;
  gap: 0.75rem;
}

/* It has room for its longest sentence, so that nothing moves when it changes. */
.message {
  display: grid;
  align-content: center;
  min-height: 5.2rem;
  margin: 0;
  padding: 0.4rem 0.9rem;
  border-left: 3px solid var(--brass);
  border-radius: 0 var(--radius) var(--radius) 0;
  background: #ffffff0d;
  line-height: 1.35;
}

.buttons {
  display: flex;
  flex-wrap: wrap;
  gap: 0.5rem;
}

.buttons button { min-width: 2.75rem; min-height: 2.75rem; }

@media (orientation: portrait) {
  .controls { gap: 0.5rem; }
  .message { min-height: 3.1rem; padding-block: 0.2rem; font-size: 0.85rem; line-height: 1.25; }
}
