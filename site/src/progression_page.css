.progression { display: grid; gap: 1rem; padding: 1rem 1.25rem; overflow-y: auto; }
.switches { display: flex; flex-wrap: wrap; gap: 0.5rem 1.5rem; }
ol { margin: 0 -0.6rem; padding: 0; list-style: none; }
li { margin: 0; }

/* An arrival rules off the leaps that led to it. */
.arrival { display: flex; gap: 0.4rem; align-items: center; max-width: none; margin: 0.1rem 0.6rem 0.35rem; color: var(--gold); font-size: 0.85rem; }
.arrival::after { content: ""; flex: 1; border-top: 1px solid var(--border); }

@media (width < 62rem) {
  .progression { padding-inline: 0.75rem; }
}
