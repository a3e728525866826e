.panel {
  grid-area: panel;
  display: flex;
  flex-direction: column;
  min-height: 0;
  overflow: clip;
  border: 1px solid var(--border);
  border-radius: 16px;
  background: var(--card);
}

.bar {
  display: flex;
  flex-wrap: wrap-reverse; /* Where they don't fit side by side, the tabs stay next to their page. */
  align-items: center;
  justify-content: space-between;
  padding: 0 0.75rem 0 1.25rem;
  border-bottom: 1px solid var(--border);
}

.tools { display: flex; align-items: center; min-height: 2.5rem; margin-inline-start: auto; }
.bar :global([role="tablist"]) { margin: 0; border: 0; box-shadow: none; }
.bar :global([role="tab"]) { min-height: 3rem; font-size: 1rem; }

.sheet { display: flex; flex: 1; flex-direction: column; min-height: 0; margin: 0; padding: 0; }
.journey { display: grid; gap: 1.5rem; padding: 1rem 1.25rem; overflow-y: auto; }

.tour { display: grid; padding-block: 0.2rem; text-align: start; }
.tour small { color: var(--muted-foreground); }

@media (width < 62rem) {
  .bar { padding-inline: 0.75rem 0.25rem; }
  .journey { padding-inline: 0.75rem; }
}

/* A touch screen's buttons are wider, and the last would be cut off. */
@media (width < 22.5rem) {
  .tools :global(button.icon) { width: 2.25rem; min-width: 0; }
}
