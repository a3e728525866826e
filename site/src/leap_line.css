.leap-line {
  display: grid;
  flex: 1;
  grid-template-columns: 8rem 4.5rem 1fr;
  gap: 0.4rem;
  align-items: baseline;
  width: 100%;
  padding: 0.35rem 0.6rem;
  border-radius: 8px;
  text-align: start;
  white-space: nowrap;
  transition: background 0.25s;
}

.leap-line:hover { background: var(--secondary); }
.leap-line[aria-current] { background: var(--accent); box-shadow: inset 3px 0 var(--cream); }
.who, .note { color: var(--muted-foreground); }
.who b { color: var(--child); }
.makes { overflow: hidden; color: var(--cream); font: 1.05rem var(--font-heading); text-align: end; text-overflow: ellipsis; }

@media (width < 30rem), (62rem <= width < 75rem) {
  .leap-line { grid-template-columns: auto 1fr; }
  .note { display: none; }
}

/* A route's lines have nothing beside them, so in a small laptop's panel the note still fits. */
@media (62rem <= width < 75rem) {
  :global(.route) .leap-line { grid-template-columns: 8rem 4.5rem 1fr; }
  :global(.route) .note { display: block; }
}

@media (forced-colors: active) {
  .leap-line { transition: none; }
  .leap-line[aria-current] { background: Highlight; box-shadow: none; }
  .leap-line[aria-current] :is(span, b) { color: HighlightText; }
}
