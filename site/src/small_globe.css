.small-globe { display: none; flex: none; width: auto; height: 100%; aspect-ratio: 1; }
circle { fill: #1c5590; stroke: var(--cream); stroke-width: 4; }
polygon { fill: rgb(10 14 44 / 0.5); stroke: var(--cream); stroke-linejoin: round; stroke-width: 3; }

@media (width < 62rem) {
  .small-globe { display: block; }
}
