.rack {
  --shelf: 3.75rem;
  --tray: 2.1rem;
  --narrowest-host: 7.75rem;
  --widest-host: min(16rem, 28%);
  --usage: 6.75rem;
  padding: 1rem;
}

.heads { display: flex; align-items: center; padding-bottom: 0.6rem; color: var(--muted-foreground); }
.toggle { margin: 0; color: var(--foreground); font-size: 0.8rem; white-space: nowrap; }
.hint { flex: 1; padding-inline: 0.6rem; font-size: 0.8rem; }
.head { width: var(--usage); padding-left: 1rem; font-size: 0.68rem; line-height: 1.3; white-space: nowrap; }
.head::first-line { font-weight: 600; color: var(--foreground); }

/* Every shelf is as tall as the one with the longest name, so a block's row says where it goes. */
.shelves {
  position: relative;
  display: grid;
  grid-template-columns: fit-content(var(--widest-host)) minmax(0, 1fr) var(--usage) var(--usage);
  grid-auto-rows: 1fr;
}

.shelf {
  --lamp: #22b981;
  display: grid;
  grid-column: 1 / -1;
  grid-template-columns: subgrid;
  align-items: center;
  min-height: var(--shelf);
  border-top: 1px solid var(--border);
}

.shelf.is-emptying, .shelf.is-ready { --lamp: #f0a11f; }
.shelf.is-standby, .shelf.is-needed { --lamp: #4c9be8; }
.shelf.is-off { --lamp: var(--border); color: var(--muted-foreground); }

.host { position: relative; display: grid; justify-items: start; gap: 0; min-width: var(--narrowest-host); margin-block: 0.3rem; padding: 0 0.5rem 0 1.1rem; line-height: 1.25; }
.host > * { max-width: 100%; white-space: normal; overflow-wrap: anywhere; }
.host button { display: block; min-height: 0; text-align: start; font-weight: 650; text-decoration: underline dotted var(--muted-foreground); text-underline-offset: 2px; }
.host small { color: var(--muted-foreground); font-size: 0.75rem; }

.host::before {
  content: "";
  position: absolute;
  inset: 0.35rem auto auto 0.1rem;
  width: 0.5rem;
  height: 0.5rem;
  border-radius: 50%;
  background: var(--lamp);
  box-shadow: 0 0 6px var(--lamp);
  transition: background 0.5s, box-shadow 0.5s;
}

.tray {
  position: relative;
  display: flex;
  justify-content: end;
  height: var(--tray);
  border-radius: 6px;
  background: var(--muted);
  outline: 1px solid var(--border);
  transition: width 0.5s, background 0.5s;
}

.is-off .tray { background: none; outline-style: dashed; }
.is-off .reserve, .is-off .usage { visibility: hidden; }
.size { position: absolute; bottom: 100%; font-size: 0.6rem; line-height: 1.3; color: var(--muted-foreground); }
.reserve { background: repeating-linear-gradient(135deg, var(--border) 0 2px, transparent 2px 6px); }
.usage { display: flex; align-items: center; gap: 0.4rem; padding-left: 1rem; font-size: 0.8rem; font-variant-numeric: tabular-nums; }

.blocks { position: absolute; grid-column: 2 / 3; inset: 0; }

.is-staying { --fill: var(--staying); }
.is-leaving { --fill: var(--leaving); }
.is-waiting { --fill: var(--waiting); }
.is-arrived { --fill: var(--arrived); }

.block {
  position: absolute;
  display: flex;
  align-items: center;
  justify-content: center;
  gap: 0.2rem;
  min-width: 3px;
  min-height: 0;
  height: var(--tray);
  margin-top: calc((1px - var(--tray)) / 2);
  padding: 0;
  overflow: hidden;
  border-radius: 6px;
  background: var(--fill);
  box-shadow: inset 0 0 0 1px var(--card);
  color: var(--on-block);
  font-size: 0.75rem;
  font-weight: 600;
  container-type: inline-size;
  transition: top 0.55s ease-in-out, left 0.55s ease-in-out, width 0.55s, background-color 0.55s;
}

.block span { overflow: hidden; text-overflow: ellipsis; white-space: nowrap; }
.block :global(svg) { flex: none; width: 0.8rem; height: 0.8rem; }
.block:hover { filter: brightness(1.07); }
.block[aria-pressed="true"] { background: #44546c; color: white; }
.block.moving { box-shadow: inset 0 0 0 2px var(--foreground); }
.block.partner { z-index: 1; outline: 2px dashed var(--foreground); }

.block.arriving {
  background: repeating-linear-gradient(135deg, var(--fill) 0 6px, color-mix(in srgb, var(--fill) 50%, white) 6px 12px);
}

/* In a list of names, a block is as large as its name, whatever its demand. */
.shelves:has(.names) { grid-auto-rows: auto; }
.names { display: flex; flex-wrap: wrap; gap: 0.25rem; min-width: 0; padding-block: 0.5rem; }
.names .block { position: static; width: auto !important; max-width: 100%; height: auto; min-height: 1.75rem; margin: 0; padding: 0.15rem 0.45rem; font-size: 0.75rem; container-type: normal; }
.names .block span { white-space: normal; overflow-wrap: anywhere; }

/* A narrow block gives its room to the name, and a sliver shows nothing. */
@container (max-width: 3.4rem) { .block :global(svg) { display: none; } }
@container (max-width: 1.7rem) { .block span { display: none; } }

.flight { position: absolute; inset: 0; width: 100%; height: 100%; overflow: visible; pointer-events: none; }

.flight path {
  fill: none;
  stroke: var(--foreground);
  stroke-width: 2.5px;
  stroke-linecap: round;
  stroke-dasharray: 2 7;
  vector-effect: non-scaling-stroke;
  animation: flow 0.5s linear 20;
}

@keyframes flow { to { stroke-dashoffset: -9; } }

.legend {
  display: flex;
  flex-wrap: wrap;
  gap: 0.3rem 1rem;
  margin: 0;
  padding: 0.75rem 0 0;
  border-top: 1px solid var(--border);
  color: var(--muted-foreground);
  font-size: 0.78rem;
}

.legend li { display: flex; align-items: center; gap: 0.35rem; margin: 0; }
.swatch { width: 0.75rem; height: 0.75rem; border-radius: 3px; background-color: var(--fill, var(--muted)); }

/* With the steps beside it in a small window, the rack gives the charts' room to the machines. */
@media (64rem <= width < 78rem) {
  .rack { --usage: 4.25rem; }
  .usage :global(.day), .head span { display: none; }
}

@media (max-width: 44rem) {
  .rack { --narrowest-host: 6.75rem; --widest-host: 42%; --usage: 0rem; padding: 0.75rem; }
  .usage, .head { display: none; }
  .heads { flex-wrap: wrap; row-gap: 0.6rem; }
  .toggle { flex-basis: 100%; }
  .block, .host small { font-size: 0.65rem; }
}

@media (prefers-reduced-motion: reduce) {
  .block, .tray { transition: none; }
  .flight path { animation: none; }
}
