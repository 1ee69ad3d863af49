.pad { position: relative; padding-top: 1rem; user-select: none; }

svg {
  display: block;
  width: 100%;
  height: 6.5rem;
  border-radius: 6px 6px 0 0;
  background: var(--muted);
  fill: var(--primary);
  cursor: crosshair;
  touch-action: none;
}

.scale { position: absolute; inset: 0 auto auto 0; color: var(--muted-foreground); font-size: 0.68rem; pointer-events: none; }
