.steps { display: flex; flex-direction: column; gap: 0.75rem; padding: 1rem; outline: none; }
header { display: flex; flex-wrap: wrap; align-items: center; margin: 0; gap: 0.6rem; }
.steps > button { flex: none; }
header button { margin-inline-start: auto; }

ol { list-style: none; margin: 0 -0.4rem; padding: 0; overflow-y: auto; }
ol.planning { opacity: 0.5; }

li {
  position: relative;
  display: grid;
  grid-template-columns: auto minmax(0, 1fr) auto;
  align-items: center;
  gap: 0.6rem;
  padding: 0.4rem 0.5rem;
  border-radius: var(--radius);
  overflow-wrap: anywhere;
}

.marker {
  display: grid;
  place-items: center;
  min-width: 1.6rem;
  height: 1.6rem;
  border: 1px solid var(--border);
  border-radius: 1rem;
  font-size: 0.75rem;
  font-weight: 600;
}

.to-do:not(.next):hover { background: var(--muted); }
.shown { box-shadow: inset 0 0 0 2px var(--leaving); }
.done { color: var(--muted-foreground); }
.done .wording { text-decoration: line-through; }
.shutdown .marker { background: var(--foreground); color: var(--background); }
.next { scroll-margin-block: 0.5rem; outline-offset: -2px; }
.next { background: color-mix(in srgb, var(--primary) 10%, transparent); padding-block: 0.65rem; }
.next .marker { background: var(--primary); border: 0; color: var(--primary-foreground); }

.stop {
  display: inline-block;
  padding: 0.1rem 0.45rem;
  border-radius: 1rem;
  background: var(--waiting);
  color: var(--on-block);
  font-size: 0.72rem;
  white-space: nowrap;
}

.actions { grid-column: 1 / -1; display: flex; flex-flow: row wrap; gap: 0.4rem; margin: 0; padding: 0; border: 0; }
.actions button:not(.primary, .ghost) { background: var(--card); box-shadow: inset 0 0 0 1px var(--border); }
.actions p { flex-basis: 100%; font-size: 0.85rem; }
.advice { font-weight: 600; }

/* It's on every row, so it stays quiet until its row is pointed at. */
.choose { padding-inline: 0.4rem; color: var(--muted-foreground); font-size: 0.75rem; font-weight: 400; }
li:hover .choose, .choose:focus-visible { color: var(--primary-text); }

@media print {
  .choose { display: none; }
}
