form { display: flex; flex-flow: row wrap; align-items: start; gap: 0.75rem 1rem; max-width: none }
form > :global(div) { flex: 1 1 8rem }
form > .cut { flex: 3 1 14rem }
form > .alert, form > :global(.form-error) { flex-basis: 100%; max-width: none }
.finish { flex: 1 1 14rem; justify-content: space-between; align-self: start }

/* When Offer brings the form into view, it stops clear of the bar at the top. */
form { scroll-margin-top: 4rem }

/* Beside the fields, this lines up with their boxes and not with their labels. */
@media (width >= 56rem) {
  .finish { margin-top: 1.85rem }
}
