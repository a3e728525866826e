.leap-line {
  display: grid;
  flex: 1;
  grid-template-columns: 8rem 4.5rem 1fr;
  gap: 0.4rem;
  align-items: baseline;
  width: 100%;
  padding: 0.35rem 0.6rem;
  border-radius: 8px;
  text-align: start;
  white-space: nowrap;
  transition: background 0.25s;
}

.leap-line:hover { background: var(--secondary); }
.leap-line[aria-current] { background: var(--accent); box-shadow: inset 3px 0 var(--cream); }
.who, .note { color: var(--muted-foreground); }
.who b { color: var(--child); }
.makes { overflow: hidden; color: var(--cream); font: 1.05rem var(--font-heading); text-align: end; text-overflow: ellipsis; }

/* A phone has no room for the note. */
@media (width < 30rem) {
  .leap-line { grid-template-columns: auto 1fr; }
  .note { display: none; }
}

/* A small laptop's panel has little, so there a line has to ask to keep it. */
@media (62rem <= width < 75rem) {
  .leap-line:not(.keeps-note) { grid-template-columns: auto 1fr; }
  .leap-line:not(.keeps-note) .note { display: none; }
}

@media (forced-colors: active) {
  .leap-line { transition: none; }
  .leap-line[aria-current] { background: Highlight; box-shadow: none; }
  .leap-line[aria-current] :is(span, b) { color: HighlightText; }
}
