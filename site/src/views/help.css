ol { margin: 0; padding-left: 1.3rem; font-size: 1rem; }
li + li { margin-top: 0.45rem; }
li::marker, b, h3 { color: var(--brass); }

.settings {
  display: flex;
  flex-wrap: wrap;
  gap: 0.7rem 2rem;
  padding: 0.8rem 1rem;
  border-radius: var(--radius);
  background: #ffffff0d;
}

.keys {
  display: grid;
  grid-template-columns: repeat(auto-fit, minmax(15rem, 1fr));
  gap: 1rem 3rem;
}

h3 {
  margin: 0 0 0.5rem;
  font-size: 0.75rem;
  letter-spacing: 0.12em;
  text-transform: uppercase;
}

@media (hover: none) {
  .keys { display: none; }
}
