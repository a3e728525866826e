section { outline: none; }
.chord-row { display: flex; flex: 1; gap: 0.6rem; align-items: center; min-width: 0; }
.turn { font-variant-numeric: tabular-nums; }
.chosen { flex: 1; color: var(--cream); font: 1.05rem var(--font-heading); }
