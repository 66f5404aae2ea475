header {
  display: flex;
  align-items: center;
  justify-content: space-between;
  height: 3.75rem;
}

h1 {
  display: flex;
  align-items: center;
  gap: 0.6rem;
  margin: 0;
  font-size: 1.2rem;
  font-weight: 500;
  white-space: nowrap;
}

h1 img { width: 1.9rem; }
nav { display: flex; }
button { color: var(--chalk); font-size: 0.95rem; }
button:hover:enabled { background: #a9cfff1f; }

/* There's only room for the other buttons' words. */
@media (width < 54rem) {
  button:first-child span { display: none; }
}

@media (width < 46rem), (height < 32rem) {
  header { height: 3rem; }
  h1 { gap: 0.3rem; font-size: 1rem; }
  h1 img { width: 1.6rem; }
  button { width: 2.4rem; padding-inline: 0; font-size: 1.1rem; }
  button span { display: none; }
}

@media (width < 22rem) {
  h1 { font-size: 0.9rem; }
  button { width: 2.1rem; }
}
