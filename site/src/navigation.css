a { position: relative }

.count {
  min-width: 1.25rem;
  padding-inline: 0.3rem;
  border-radius: 1rem;
  background: var(--primary);
  color: var(--primary-foreground);
  font-size: 0.75rem;
  font-weight: 600;
  line-height: 1.25rem;
  text-align: center;
}

/* On a phone the label is under the icon, so the count sits on the icon's corner. */
@media (width < 48rem) {
  .count { position: absolute; inset-block-start: 0; inset-inline-start: calc(50% + 0.4rem) }
}
