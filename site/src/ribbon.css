.ribbon p {
  display: flex;
  justify-content: space-between;
  max-width: none;
  margin: 0 0 0.2rem;
  color: var(--muted-foreground);
  font-size: 0.8rem;
  font-variant-numeric: tabular-nums;
}

.loom {
  position: relative;
  height: clamp(3rem, 20vh - 5rem, 6rem);
  border: 1px solid var(--border);
  border-radius: 8px;
  background: #0b0f2e;
}

.loom:has(:focus-visible) { outline: 2px solid var(--ring); }
svg { display: block; width: 100%; height: 100%; }

path { fill: none; stroke: var(--child); vector-effect: non-scaling-stroke; }
.leaps { stroke-opacity: 0.4; }
.stays { stroke-linecap: round; stroke-width: 4; }
.long .leaps { stroke-opacity: 0.14; }
.long .stays { stroke-width: 2; }

.playhead {
  position: absolute;
  inset-block: -3px;
  width: 3px;
  border-radius: 2px;
  background: var(--cream);
  box-shadow: 0 0 10px 2px color-mix(in srgb, var(--gold) 60%, transparent);
  translate: -50%;
}

/* The slider is unseen, and its thumb has no width, so its stops line up with the drawing's. */
.slider { position: absolute; inset: 0; width: 100%; height: 100%; margin: 0; opacity: 0; cursor: ew-resize; appearance: none; }
.slider::-webkit-slider-thumb { width: 1px; height: 4.75rem; appearance: none; }
.slider::-moz-range-thumb { width: 1px; height: 4.75rem; border: 0; }

@media (forced-colors: active) {
  path { stroke: color-mix(in oklab, var(--child) 65%, CanvasText); }
  .playhead { width: 5px; background: CanvasText; }
}
