/*
  On a narrow screen the page scrolls, and three things float at the window's foot:
  - The playback bar is at the very bottom, so that Pause stays within reach.
  - The route rests on the bar. It's in front of the map, whose headings have a z-index of 3.
  - Notices rest just above the bar too. They're a popover, so they're in front of everything.
*/
@media (width < 62rem) {
  html {
    --transport-height: 3.75rem;
    --tallest-route: 0rem;

    /* Whatever is scrolled into view stops above the bar and the route. */
    scroll-padding-bottom: calc(var(--transport-height) + var(--tallest-route) + 0.25rem);
  }

  html:has(.small-globe) { --transport-height: clamp(3.75rem, 12vh, 5.75rem); }
  .transport { position: fixed; inset: auto 0 0; z-index: 5; height: var(--transport-height); }

  /* In a lower window than this, the route would leave too little of the map, so it stays below it. */
  @media (height >= 18rem) {
    html:has(.route) { --tallest-route: calc(25vh + 6rem); }
    .route { position: sticky; bottom: var(--transport-height); z-index: 4; max-height: var(--tallest-route); }
  }

  /* Notices pile upward, or else too many would spill down over the bar. */
  .toasts { --toasts-inset: auto 1rem calc(var(--transport-height) + 0.75rem) auto; }
  .toasts:popover-open { display: flex; flex-direction: column-reverse; }
}
