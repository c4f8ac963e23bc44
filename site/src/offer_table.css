.portion { display: inline-flex; flex-wrap: wrap; align-items: center; gap: 0.2rem 0.5rem }
.portions { max-width: 28rem }
.prized { background: var(--gold); color: var(--gold-text) }

/* This is the number that goes on the portion's bag. */
.tag {
  min-width: 1.6rem;
  padding-inline: 0.25rem;
  border: 1px solid var(--border);
  border-radius: 4px;
  color: var(--muted-foreground);
  font-size: 0.8rem;
  font-weight: 400;
  text-align: center;
}
