.player {
  position: sticky;
  top: 0;
  z-index: 2;
  display: flex;
  align-items: center;
  justify-content: space-between;
  gap: 0.5rem 1rem;
  margin-bottom: 0.9rem;
  padding: 0.6rem 0.75rem;
  border-radius: var(--radius);
  background: var(--muted);
}

/* The tint warns that the rack isn't showing the present. */
.player.ahead { background: color-mix(in srgb, var(--leaving) 22%, var(--card)); }

.play { flex: none; width: 9rem; background: var(--foreground); color: var(--background); }
.track { flex: 1; min-width: 0; }
.track input { display: block; width: 100%; margin: 0; }
.caption { margin: 0 0 0.2rem; overflow: hidden; font-size: 0.82rem; font-weight: 550; text-overflow: ellipsis; white-space: nowrap; }

@media (max-width: 44rem) {
  .player { flex-wrap: wrap; }
  .track { flex-basis: 100%; order: 1; }
}
