.page {
  display: grid;
  grid-template: auto minmax(0, 1fr) / minmax(0, 1fr);
  height: 100dvh;
  max-width: 92rem;
  margin-inline: auto;
  background: none;
  color: var(--chalk);
  padding: 0 clamp(0.75rem, 3vw, 2.5rem) 1rem;
}

main {
  display: grid;
  grid-template:
    "brief stage" minmax(min-content, 2fr)
    "controls stage" minmax(min-content, 3fr)
    / clamp(15rem, 27vw, 22rem) minmax(0, 1fr);
  gap: 1.25rem clamp(1rem, 3vw, 3rem);
}

.stage {
  grid-area: stage;
  contain: size;
}

.brief {
  grid-area: brief;
  align-self: end;
}

.chapter {
  margin: 0;
  color: var(--brass);
  font-size: 0.8rem;
  font-weight: 600;
  letter-spacing: 0.12em;
  text-transform: uppercase;
}

h2 {
  margin: 0.35rem 0 0.7rem;
  font-family: var(--font-heading);
  font-size: clamp(1.7rem, 3.4vw, 2.9rem);
  font-weight: 500;
  line-height: 1.05;
}

.note {
  margin: 0;
  color: var(--haze);
  font-size: 1.05rem;
}

@media (orientation: portrait) {
  .page { padding-bottom: 0.6rem; }

  main {
    grid-template: "brief" auto "stage" minmax(20rem, 1fr) "controls" auto / minmax(0, 1fr);
    gap: 0.4rem;
  }

  .chapter { font-size: 0.7rem; }
  h2 { margin: 0 0 0.15rem; font-size: 1.45rem; }
  .note { font-size: 0.85rem; line-height: 1.3; }
}
