.brief {
  grid-area: brief;
  align-self: end;
}

.chapter {
  margin: 0;
  color: var(--brass);
  font-size: 0.8rem;
  font-weight: 600;
  letter-spacing: 0.12em;
  text-transform: uppercase;
}

h2 {
  margin: 0.35rem 0 0.7rem;
  font-family: var(--font-heading);
  font-size: clamp(1.7rem, 3.4vw, 2.9rem);
  font-weight: 500;
  line-height: 1.05;
}

.note {
  margin: 0;
  color: var(--haze);
  font-size: 1.05rem;
}

.title {
  display: flex;
  flex-wrap: wrap;
  align-items: baseline;
  justify-content: space-between;
}

.title button { padding-inline: 0.4rem; color: var(--brass); }

.ways { margin-top: 0.8rem; background: #a9cfff1a; }
.ways:hover { background: #a9cfff33; }

@media (orientation: portrait), (height < 32rem) {
  .chapter { font-size: 0.7rem; }
  h2 { margin: 0 0 0.15rem; font-size: 1.45rem; }
  .note { font-size: 0.85rem; line-height: 1.3; }
}

/* It's beside the title, so that it takes no height from the stage. */
@media (orientation: portrait) {
  .brief { position: relative; }

  .ways {
    position: absolute;
    inset: -0.15rem 0 auto auto;
    width: min-content;
    height: 2.6rem;
    margin: 0;
    padding: 0 0.6rem;
    font-size: 0.8rem;
    line-height: 1.25;
  }
}

/* Here the only room is in the bar along the top. */
@media (orientation: landscape) and (height < 32rem) {
  .ways { position: absolute; top: 0.4rem; left: 50%; margin: 0; translate: -40%; font-size: 0.8rem; }
}
