.workspace { display: grid; grid-template-columns: minmax(0, 1fr); align-items: start; gap: 1rem; }

@media screen and (min-width: 64rem) {
  .workspace { grid-template-columns: minmax(0, 1fr) 25.5rem; }
  .workspace > :global(.steps) { position: sticky; top: 1rem; max-height: calc(100dvh - 2rem); }
}
