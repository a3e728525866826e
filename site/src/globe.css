.globe { display: block; width: 100%; overflow: visible; user-select: none; }
text { text-anchor: middle; }

.disc { fill: transparent; transition: fill 0.2s; }
.pitch text { fill: #aab4dc; font-size: 16px; font-weight: 600; transition: fill 0.2s; }
.taken .disc { fill: var(--cream); }
.pitch.taken text { fill: var(--night); }

.halo { fill: var(--gold); opacity: 0; transition: opacity 0.7s, scale 0.7s; }
.ringing .halo { opacity: 0.55; scale: 1.6; transition-duration: 0.06s; }

.chord {
  fill: rgb(10 14 44 / 0.5);
  stroke: var(--cream);
  stroke-linejoin: round;
  stroke-width: 2;
}

.corner { fill: var(--child); stroke: var(--night); stroke-width: 1.5; }

.chord-name {
  fill: white;
  font-family: var(--font-heading);
  paint-order: stroke;
  stroke: rgb(12 26 64 / 0.75);
  stroke-linejoin: round;
  stroke-width: 5;
}

.root { font-size: 62px; }
.kind { font-size: 24px; font-style: italic; }
.notes { font-size: 28px; word-spacing: 3px; }

.mirror { stroke: var(--child); stroke-dasharray: 7 6; stroke-opacity: 0.7; stroke-width: 1.5; }
.landing { fill: var(--child); }

.path {
  fill: none;
  stroke: var(--child);
  stroke-dasharray: 0.1 9;
  stroke-linecap: round;
  stroke-width: 3;
}

.child { cursor: grab; touch-action: none; }
.holding, .holding .child { cursor: grabbing; }
.handle { fill: transparent; transition: fill 0.15s; }

@media (hover: hover) {
  .child:hover .handle { fill: rgb(255 255 255 / 0.1); }
}

@media (width < 30rem) {
  .pitch text { font-size: 19px; }
  .kind { font-size: 28px; }
}
