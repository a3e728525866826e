.intro { padding: 1rem 1.25rem 0; }

/* Short of room, the list shrinks, down to one leap. After that the whole route scrolls. */
.route { display: flex; flex-direction: column; padding: 0.6rem 1.25rem 0.75rem; overflow-y: auto; border-top: 1px solid var(--border); outline: none; background: var(--muted); }
.route > :global(div) { flex: none; }
.route p { margin: 0.2rem 0 0; }
.adding { display: flex; gap: 0.6rem; align-items: center; margin-block: 0.15rem 0.35rem; font-size: 0.85rem; line-height: 1.2; }
.adding button { flex: none; }
ol { max-height: 30vh; margin: 0 -0.6rem; padding: 0; overflow-y: auto; list-style: none; }
ol:has(li) { min-height: 2.25rem; }
li { margin: 0; }

@media (width < 62rem) {
  .intro, .route { padding-inline: 0.75rem; }
  .route h2 { font-size: 1.05rem; }
}
