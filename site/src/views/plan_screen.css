.summary { display: flex; flex-wrap: wrap; align-items: center; gap: 0.75rem 2rem; margin-bottom: 1.25rem; }
hgroup { flex: 1 1 24rem; min-width: 0; overflow-wrap: anywhere; }
h1 { font-size: 1.9rem; letter-spacing: -0.02em; }

/* Each has room for two lines, so that the page doesn't jump while it plans. */
.detail { max-width: 36rem; min-height: 2lh; }
.cover { min-height: 2lh; margin-top: 0.25rem; }
.cover p { margin: 0; }
.cover p:first-child { font-weight: 600; }

dl { display: flex; gap: clamp(0.9rem, 2.5vw, 2rem); margin: 0; }
dl div { display: flex; flex-direction: column; justify-content: space-between; gap: 0.25rem; }
dt, label { color: var(--muted-foreground); font-size: 0.78rem; font-weight: 400; }
dd { margin: 0; font-size: clamp(1rem, 4vw, 1.35rem); line-height: 2.2rem; white-space: nowrap; }
dd b { color: var(--primary-text); }
select { color: var(--foreground); }
.settings { display: flex; flex-wrap: wrap; align-items: end; gap: 0.5rem 1rem; }
.survive { max-width: 9rem; min-height: 2.2rem; align-items: center; color: var(--foreground); }

.workspace { display: grid; grid-template-columns: minmax(0, 1fr); align-items: start; gap: 1rem; }

@media screen and (min-width: 64rem) {
  .workspace { grid-template-columns: minmax(0, 1fr) 25.5rem; }
  .workspace > :global(.steps) { position: sticky; top: 1rem; max-height: calc(100dvh - 2rem); }
}

@media (max-width: 44rem) {
  .limit { display: flex; align-items: center; gap: 0.75rem; white-space: nowrap; }
  .survive { max-width: none; }
}
