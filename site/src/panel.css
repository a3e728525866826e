.panel {
  grid-area: panel;
  display: flex;
  flex-direction: column;
  min-height: 0;
  overflow: clip;
  border: 1px solid var(--border);
  border-radius: 16px;
  background: var(--card);
}

.bar {
  display: flex;
  flex-wrap: wrap;
  align-items: center;
  justify-content: space-between;
  padding: 0.4rem 0.75rem 0.4rem 1.25rem;
  border-bottom: 1px solid var(--border);
}

.tools { display: flex; gap: 0.1rem; }
.sheet { display: grid; gap: 1.5rem; align-content: start; padding: 1.1rem 1.25rem; overflow-y: auto; }
