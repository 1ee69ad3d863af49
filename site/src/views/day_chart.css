.day {
  flex: none;
  width: 3rem;
  height: 1.6rem;
  border-radius: 3px;
  background: var(--muted);
  fill: var(--staying);
}

.axis { display: flex; justify-content: space-between; color: var(--muted-foreground); font-size: 0.68rem; }
