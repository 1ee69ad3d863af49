.bar, main { padding-inline: max(clamp(0.75rem, 2vw, 1.5rem), 50% - 44rem); }

.bar {
  display: flex;
  flex-wrap: wrap;
  align-items: center;
  gap: 0 2rem;
  min-height: 3.25rem;
  border-bottom: 1px solid var(--border);
  background: var(--card);
}

.name { display: flex; align-items: center; gap: 0.5rem; font-weight: 650; color: var(--primary-text); }
.tools { display: flex; align-items: center; margin-inline-start: auto; }
.example { margin-inline-end: 1rem; color: var(--muted-foreground); }
main { padding-block: 1.25rem 2rem; }
.alert { margin-bottom: 1rem; }
.screens { align-self: stretch; margin: 0; border: 0; box-shadow: none; }
.screen { margin: 0; padding: 0; }

/* It stays in sight however far she scrolls, and doesn't shift the button that she's pressing. */
.unsaved { position: sticky; bottom: 0; z-index: 3; margin: 1rem 0 0; border: 1px solid; font-weight: 600; }

@media (max-width: 44rem) {
  .bar { column-gap: 0; padding-top: 0.4rem; }
  .screens { flex-basis: 100%; order: 1; }
}
