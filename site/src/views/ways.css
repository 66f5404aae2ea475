ol {
  display: grid;
  grid-template-columns: repeat(auto-fill, minmax(min(11rem, 40%), 1fr));
  grid-auto-rows: 1fr;
  gap: 0.6rem;
  margin: 0;
  padding: 0;
  list-style: none;
}

li { margin: 0; }
p { margin: 0; color: var(--haze); }

.way,
.blank {
  display: grid;
  place-content: center stretch;
  justify-items: center;
  gap: 0.4rem;
  width: 100%;
  height: 100%;
  min-height: 6.5rem;
  padding: 0.6rem;
  border-radius: var(--radius);
  font-size: 0.85rem;
}

.way { border: 1px solid #ffffff14; background: #ffffff0a; }
.way:hover:enabled { background: #ffffff1a; }
.caption { display: flex; align-items: center; gap: 0.4rem; }

.blank { border: 1px dashed #ffffff30; color: var(--haze); }
.blank b { font: 2rem/1 var(--font-heading); }

.picture { width: 100%; max-width: 9rem; }
.picture rect { fill: var(--well); stroke: var(--brass); stroke-width: 0.1; }
