.map { display: flex; flex: 1; flex-direction: column; min-height: 9rem; }
.sea { flex: 1; min-height: 0; margin: 0; padding: 0 0.9rem 0.75rem 1.15rem; border: 0; border-radius: 0; background: none; }

.map :global(table) { width: 100%; min-width: 0; table-layout: fixed; }
.map :global(:is(th, td)) { height: auto; min-width: 0; padding: 1.5px; overflow: visible; border: 0; box-shadow: none; text-align: center; }
.map :global(thead th) { padding-block: 0.3rem; z-index: 3; background: var(--card); color: var(--cream); }
.map :global(th:first-child) { width: 8.6rem; text-align: start; }

tr { --row-background: var(--card); }
.divider td { padding: 0.9rem 0 0.3rem; color: var(--muted-foreground); font-size: 0.85rem; text-align: start; white-space: normal; }

tr th { color: var(--foreground); font-size: 0.85rem; font-weight: 400; white-space: nowrap; }
.phrase { white-space: nowrap; }
tr svg { display: inline-block; width: 1.35rem; margin-inline-end: 0.4rem; vertical-align: middle; }
circle { fill: none; stroke: var(--input); stroke-opacity: 0.6; }
polygon { fill: rgb(243 231 201 / 0.25); stroke: var(--cream); stroke-linejoin: round; stroke-width: 1.2; }

td:empty::before { content: "~"; color: #313c7a; }

.island {
  position: relative;
  display: block;
  width: 100%;
  height: 1.7rem;
  min-height: 0;
  padding: 0;
  border-radius: 7px;
  background: var(--tint);
  color: var(--ink, var(--night));
  font-size: 0.8rem;
  font-weight: 700;
  text-align: center;
  scroll-margin-top: 2.5rem;
}

/* The tints run from warm sand nearby to deep water far away. */
.away-0 { --tint: #ffffff; }
.away-1 { --tint: var(--gold); }
.away-2 { --tint: #b9dd8c; }
.away-3 { --tint: #62c3a6; }
.away-4 { --tint: #2b7aa3; --ink: white; }
.away-5 { --tint: #3d539f; --ink: white; }
.away-6 { --tint: #533f8c; --ink: white; }

.island:hover { filter: brightness(1.15); }
.island[aria-pressed="true"] { background: #ff8a7a; color: var(--night); }
.sounding { z-index: 1; box-shadow: 0 0 0 2px var(--card), 0 0 0 4px white, 0 0 14px 4px color-mix(in srgb, var(--gold) 70%, transparent); }

.visited::after {
  content: "";
  position: absolute;
  top: 3px;
  right: 3px;
  width: 5px;
  height: 5px;
  border-radius: 50%;
  background: currentColor;
}

@media (width < 62rem) {
  .sea { max-height: 60vh; padding-inline: 0.4rem; }
}

@media (width < 30rem) {
  .map :global(:is(th, td)) { padding: 1px; font-size: 0.72rem; }
  .map :global(th:first-child) { width: 4.5rem; line-height: 1.05; white-space: normal; }
  tr svg { display: none; }
  .island { height: 2rem; border-radius: 5px; }
}

/* Forced colors take away backgrounds and shadows, so the marks are borders. The outline is left for the focus. */
@media (forced-colors: active) {
  .visited::after { top: 2px; right: 2px; width: 0; height: 0; border: 3px solid ButtonText; }
  .sounding::before { content: ""; position: absolute; inset: -4px; border: 3px solid CanvasText; border-radius: 10px; pointer-events: none; }
  .island[aria-pressed="true"] { background: Highlight; box-shadow: none; color: HighlightText; }
  .island[aria-pressed="true"]::after { border-color: HighlightText; }
  circle, polygon { stroke: CanvasText; }
}
