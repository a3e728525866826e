@import "stet/look";
@import "./floating.css";

@palette { color: #f0b64a; gray: cool }

/* It's always night around the globe. */
:root {
  color-scheme: dark;
  --night: #0c1030;
  --cream: #f3e7c9;
  --gold: #ffd98a;
  --radius: 10px;
  --font-heading: "Iowan Old Style", "Palatino Linotype", Palatino, Georgia, "Liberation Serif", serif;
}

body {
  --background: var(--night);
  --card: #141a42;
  --popover: #1a2150;
  --muted: #1a2150;
  --secondary: #222a60;
  --accent: #2a336e;
  --border: #2b3468;
  --input: #7580b8;
  --muted-foreground: #aab4dc;
  background: url(./stars.svg), radial-gradient(90rem 60rem at 28% 40%, #1b2560, var(--night) 62%) var(--night);
}

.child-0 { --child: #ff8a7a; --skin: #f6cfae; --hair: #c8622d; }
.child-1 { --child: #ffcd5e; --skin: #b0754c; --hair: #553528; }
.child-2 { --child: #6fe0b0; --skin: #ecc39a; --hair: #35ab7c; }
.child-3 { --child: #7cc4ff; --skin: #d9a274; --hair: #7a4632; }
.child-4 { --child: #d3a4ff; --skin: #9a6644; --hair: #4d3340; }

/* A part of the panel begins with a heading, which may have buttons after it, and then a hint. */
.heading { display: flex; gap: 0.25rem; align-items: center; min-height: 2rem; }
.heading h2 { flex: 1; margin: 0; color: var(--cream); font: 700 1.3rem var(--font-heading); letter-spacing: 0; }
.hint { margin: 0 0 0.7rem; color: var(--muted-foreground); font-size: 0.85rem; }

/* The system's colors are made to be seen on its own background, so only the globes keep the night. */
@media (forced-colors: active) {
  body { background: Canvas; }
  .sky, .small-globe { border-radius: var(--radius); background: var(--night); forced-color-adjust: none; }
  .sortable-handle { color: ButtonText; }
}
