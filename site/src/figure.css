.leg,
.arm,
.features {
  fill: none;
  stroke-linecap: round;
  stroke-linejoin: round;
}

.leg { stroke: color-mix(in oklab, var(--child) 70%, var(--night)); stroke-width: 5; }
.arm { stroke: var(--skin); stroke-width: 4; }
.shirt { fill: var(--child); }
.face { fill: var(--skin); }
.hair { fill: var(--hair); }
.features { stroke: #2b1a1c; stroke-width: 1.7; }
text { fill: var(--night); font-size: 13px; font-weight: 800; text-anchor: middle; }
