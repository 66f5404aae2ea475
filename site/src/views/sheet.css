.panel {
  width: 47rem;
  max-width: calc(100vw - 1.2rem);
  border: 1px solid #ffffff21;
  background: #14233a;
  color: var(--chalk);
}

.panel::backdrop { background: #050a12b8; }

.contents {
  display: grid;
  grid-template-columns: minmax(0, 1fr);
  gap: 1rem;
}

/* Close stays in reach while a long list scrolls. */
.top {
  position: sticky;
  top: -1.5rem;
  z-index: 1;
  margin-block: -0.5rem;
  padding-block: 0.5rem;
  background: #14233a;
  display: flex;
  align-items: start;
  justify-content: space-between;
  gap: 1rem;
}

h2 { margin: 0; font: 500 1.7rem var(--font-heading); }
p { margin: 0.1rem 0 0; color: var(--haze); }
