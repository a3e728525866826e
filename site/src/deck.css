.caption {
  margin: 0;
  min-height: 1.5em;
  color: var(--cream);
  font-family: var(--font-heading);
  font-size: 1.2rem;
  text-align: center;
}

.caption b { color: var(--child); }

.transport,
.settings { display: flex; align-items: center; gap: 0.4rem; }

.play { width: 6.5rem; height: 2.75rem; border-radius: 2rem; font-size: 1rem; font-weight: 700; }

.settings { flex-wrap: wrap; align-items: stretch; justify-content: center; gap: 0.35rem 0.6rem; }
.settings label { grid-template-rows: auto 1fr; align-items: center; gap: 0; }
.settings span { color: var(--muted-foreground); font-size: 0.75rem; }
.settings select { width: auto; }
.slider { width: 100%; min-width: 0; }
.tempo { width: 8.5rem; }

@media (62rem <= width < 80rem) {
  .transport { gap: 0; }
  .play { width: 5.5rem; height: 2.4rem; }
}

@media (62rem <= width < 84rem) {
  .settings { gap: 0.35rem; }
  .tempo { width: 6.9rem; white-space: nowrap; }
}

/* On a narrow screen, the playback buttons are a bar. floating.css places it. */
@media (width < 62rem) {
  .transport { justify-content: center; gap: min(0.9rem, 2.5vw); border-top: 1px solid var(--border); background: var(--night); }
  .caption { min-height: 3em; align-content: center; font-size: 1.05rem; }
}

/* On a phone, the settings go two to a row. */
@media (width < 33rem) {
  .settings { display: grid; flex: 1; grid-template-columns: 1fr 1fr; }
  .settings select,
  .tempo { width: 100%; }
}
