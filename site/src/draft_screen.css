/* When the sections are stacked, Offer would come after every portion, so it stays on the screen. */
@media screen and (width < 70rem) {
  .offer {
    position: fixed;
    z-index: 2;
    inset: auto 0 calc(var(--look-bars) - 3.25rem);  /* That's the bars, less the one on top. */
    display: grid;
    padding: 0.5rem 1rem;
    border-top: 1px solid var(--border);
    background: var(--background);
  }

  /* This leaves room for it at the end. */
  .with-aside { padding-bottom: 2.5rem }
}
