main {
  display: grid;
  grid-template: "header panel" auto "stage panel" minmax(0, 1fr) / minmax(0, 1fr) clamp(28rem, 42vw, 38rem);
  gap: 0 2rem;
  height: 100dvh;
  min-height: 36rem;
  max-width: 110rem;
  margin: auto;
  padding: 1.1rem 1.5rem;
}

header { grid-area: header; }
header p { margin: 0.15rem 0 0; color: var(--muted-foreground); }
h1 { margin: 0; color: var(--cream); font-size: 1.9rem; font-weight: 700; line-height: 1.15; }
h1 em { font-weight: 400; }

.stage { grid-area: stage; display: flex; flex-direction: column; gap: 0.6rem; }

/* The globe is the largest square that fits in the sky. */
.sky { display: grid; flex: 1; place-items: center; container-type: size; }
.sky > :global(svg) { width: 100cqmin; }

.controls { display: flex; flex-wrap: wrap; gap: 0.5rem 1rem; justify-content: space-between; }
