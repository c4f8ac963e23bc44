.chart { display: grid; grid-template-columns: auto 1fr; gap: 0.4rem 0.6rem }
.y-axis, .x-axis { display: flex; justify-content: space-between; color: var(--muted-foreground); font-size: 0.85em }
.y-axis { flex-direction: column; margin-block: -0.6em; text-align: end }
.x-axis { grid-column: 2; gap: 1rem }

svg { width: 100%; height: 12rem; overflow: visible; border-block: 1px solid var(--border) }
polygon, polyline { vector-effect: non-scaling-stroke; stroke-linejoin: round }
polygon.band { fill: color-mix(in srgb, var(--primary) 25%, transparent); stroke: var(--primary) }
polyline.even { fill: none; stroke: var(--foreground); stroke-width: 2; stroke-dasharray: 6 4 }

i { width: 1rem }
i.band { height: 0.8rem; border: 1px solid var(--primary); background: color-mix(in srgb, var(--primary) 25%, transparent) }
i.even { border-top: 2px dashed var(--foreground) }
