main {
  display: grid;
  grid-template: "header panel" auto "stage panel" minmax(0, 1fr) / minmax(0, 1fr) clamp(26rem, 40vw, 38rem);
  gap: 0 1.5rem;
  height: 100dvh;
  min-height: 36rem;
  max-width: 110rem;
  margin: auto;
  padding: 1.1rem 1.5rem;
}

header { grid-area: header; }
header p { margin: 0.15rem 0 0; color: var(--muted-foreground); }
h1 { margin: 0; color: var(--cream); font-size: 1.9rem; font-weight: 700; line-height: 1.15; }
h1 em { font-weight: 400; }

.stage { grid-area: stage; display: flex; flex-direction: column; gap: 0.6rem; }

/* The globe is the largest square that fits in the sky. */
.sky { display: grid; flex: 1; place-items: center; container-type: size; }
.sky > :global(svg) { width: min(100cqw, 104cqh); margin-block: -2cqh; }

.controls { display: flex; flex-wrap: wrap; gap: 0.5rem 1rem; justify-content: space-between; }

/* On a narrow screen, the panel goes under the globe and the page scrolls. Its end clears the
   playback bar, which is in floating.css. */
@media (width < 62rem) {
  main { display: flex; flex-direction: column; gap: 0.75rem; height: auto; max-width: 42rem; padding: 1rem 0.75rem calc(var(--transport-height) + 1.25rem); }
  header { text-align: center; }
  h1 { font-size: clamp(1.4rem, 7vw, 2rem); }
  .sky { flex: none; height: min(100vw - 1.5rem, 75vh); }
  .controls { justify-content: center; }
}
