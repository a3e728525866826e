section { outline: none; }
.round { font-size: 0.85rem; font-variant-numeric: tabular-nums; }
.order-row { display: flex; flex: 1; gap: 0.2rem; align-items: center; min-width: 0; }
