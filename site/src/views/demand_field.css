.demand { display: grid; gap: 0.5rem; }
.segmented { width: 100%; }
.segmented button { flex: auto; padding-inline: 0.3rem; font-size: 0.78rem; }
