.page {
  display: grid;
  grid-template: auto minmax(0, 1fr) / minmax(0, 1fr);
  height: 100dvh;
  max-width: 92rem;
  margin-inline: auto;
  background: none;
  color: var(--chalk);
  padding: 0 clamp(0.75rem, 3vw, 2.5rem) 1rem;
}

main {
  display: grid;
  grid-template:
    "brief stage" minmax(min-content, 2fr)
    "controls stage" minmax(min-content, 3fr)
    / clamp(15rem, 27vw, 22rem) minmax(0, 1fr);
  gap: 1.25rem clamp(1rem, 3vw, 3rem);
}

.stage {
  grid-area: stage;
  contain: size;
}

@media (orientation: portrait) {
  .page { padding-bottom: 0.5rem; }

  main {
    grid-template: "brief" auto "stage" minmax(20rem, 1fr) "controls" auto / minmax(0, 1fr);
    gap: 0.4rem;
  }
}

@media (orientation: landscape) and (height < 32rem) {
  .page { padding-bottom: 0.5rem; }
  main { row-gap: 0.5rem; }
}
