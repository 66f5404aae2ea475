header {
  display: flex;
  align-items: center;
  justify-content: space-between;
  height: 3.75rem;
}

h1 {
  display: flex;
  align-items: center;
  gap: 0.6rem;
  margin: 0;
  font-size: 1.2rem;
  font-weight: 500;
  white-space: nowrap;
}

h1 img { width: 1.9rem; }
nav { display: flex; }
button { color: var(--chalk); font-size: 0.95rem; }
button:hover { background: #a9cfff1f; }

@media (width < 46rem), (height < 32rem) {
  header { height: 3rem; }
  h1 { gap: 0.3rem; font-size: 1rem; }
  h1 img { width: 1.6rem; }
  button { width: 2.4rem; padding-inline: 0; font-size: 1.1rem; }
  button span { display: none; }
}
