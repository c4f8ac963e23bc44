.bars {
  display: grid;
  grid-template-columns: fit-content(38%) 1fr auto;
  column-gap: 0.75rem;
  margin: 0;
  padding: 0;
}

.bars li { display: grid; grid-column: 1 / -1; grid-template-columns: subgrid; align-items: center }
.name { overflow-wrap: anywhere; line-height: 1.15 }
.number { text-align: end }
.track { position: relative; display: flex; align-items: center; height: 3.25rem }
.bar { display: flex; justify-content: end; height: 1.5rem; overflow: hidden; border-radius: 0 5px 5px 0; background: var(--primary) }
.awaited { background: repeating-linear-gradient(135deg, var(--primary) 0 2px, color-mix(in srgb, var(--primary) 25%, var(--background)) 2px 6px) }
.even { border-inline-start: 2px dashed var(--foreground) }
.track .even { position: absolute; inset-block: 0; margin-inline-start: -1px }
.bar, .awaited { print-color-adjust: exact }

@media (width < 40rem) {
  .track { height: 2.5rem }
}

.legend i { width: 1rem; height: 0.8rem; border-radius: 2px }
.legend .even { width: 0; height: 1rem; border-radius: 0 }
