.intro { padding: 1rem 1.25rem 0; }
.route { padding: 0.6rem 1.25rem 0.75rem; border-top: 1px solid var(--border); outline: none; background: var(--muted); }
.route p { margin: 0.2rem 0 0; }
.adding { display: flex; gap: 0.6rem; align-items: center; margin-block: 0.15rem 0.35rem; font-size: 0.85rem; line-height: 1.2; }
.adding button { flex: none; }
ol { max-height: 30vh; margin: 0 -0.6rem; padding: 0; overflow-y: auto; list-style: none; }
li { margin: 0; }

@media (width < 62rem) {
  .intro, .route { padding-inline: 0.75rem; }
  .route { position: sticky; bottom: var(--transport-height); z-index: 4; display: flex; flex-direction: column; max-height: calc(25vh + 6rem); }
  .route > :global(div) { flex: none; }
  .route h2 { font-size: 1.05rem; }

  /* Whatever is scrolled into view stops above the route, at its tallest. */
  :global(html:has(.route)) { scroll-padding-bottom: calc(25vh + 6.25rem + var(--transport-height)); }
}
