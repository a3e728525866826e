.roster { display: grid; gap: 0.4rem; margin: 0; padding: 0; list-style: none; }
li { display: grid; grid-template-columns: 4rem 4.4rem auto 1fr; gap: 0.6rem; align-items: center; }

.name { display: flex; gap: 0.45rem; align-items: center; color: var(--child); }
.name::before { content: ""; width: 0.7rem; height: 0.7rem; border-radius: 50%; background: var(--child); }

.friends { display: grid; grid-auto-columns: minmax(0, 1fr); grid-auto-flow: column; gap: 0.35rem; }

.friend {
  min-height: 2rem;
  padding-inline: 0;
  border: 1px solid color-mix(in oklab, var(--child) 45%, transparent);
  border-radius: 1rem;
  background: color-mix(in oklab, var(--child) 9%, transparent);
  color: var(--child);
}

.friend:hover:enabled { background: var(--child); color: var(--night); }

@media (width < 30rem), (62rem <= width < 75rem) {
  li { grid-template-columns: 2.3rem 4rem auto 1fr; gap: 0.35rem; }
  .name::before { display: none; }
  .friends { gap: 0.2rem; }
}

@media (forced-colors: active) {
  .name::before { background: color-mix(in oklab, var(--child) 65%, CanvasText); forced-color-adjust: none; }
}
