.host-day { width: 48rem; }
figure { margin: 0; }
figcaption { margin: 0 0 0.5rem; }
figcaption b { color: var(--foreground); }

svg { display: block; width: 100%; height: 13rem; border-top: 2px dashed var(--muted-foreground); background: var(--muted); }

.readings { margin: 0.5rem 0 0; padding: 0; list-style: none; font-size: 0.85rem; }
.readings li { margin: 0; }
.key { display: flex; flex-wrap: wrap; gap: 0.3rem 1rem; margin: 0; padding: 0; }
.key li { display: flex; align-items: center; gap: 0.35rem; margin: 0; }
.key span { width: 0.75rem; height: 0.75rem; border-radius: 3px; }
.outage { padding-top: 0.75rem; border-top: 1px solid var(--border); overflow-wrap: anywhere; }
.outage ul { margin: 0.4rem 0 0; padding: 0; list-style: none; }
.outage li { margin: 0; }
.close { margin-inline-start: auto; }
