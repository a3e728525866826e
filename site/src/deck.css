.caption {
  margin: 0;
  min-height: 1.5em;
  color: var(--cream);
  font-family: var(--font-heading);
  font-size: 1.2rem;
  text-align: center;
}

.caption b { color: var(--child); }

.transport,
.settings { display: flex; align-items: center; gap: 0.4rem; }

.play { width: 6.5rem; height: 2.75rem; border-radius: 2rem; font-size: 1rem; font-weight: 700; }

.settings { gap: 0.6rem; }
.settings select { width: auto; }
.settings label { width: 8.5rem; gap: 0; color: var(--muted-foreground); font-size: 0.75rem; }
