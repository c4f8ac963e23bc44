.delivery { align-content: start; break-inside: avoid }
.to-confirm { border-color: var(--primary); box-shadow: 0 0 0 1px var(--primary) }
header { margin: 0; flex-wrap: nowrap; align-items: start }
header :global(a) { color: inherit; text-decoration: none }
header :global(a:hover) { text-decoration: underline }
header .badge { flex: none }

ul { margin: 0; list-style: none; padding: 0 }
li { display: flex; justify-content: space-between; align-items: center; gap: 0.75rem; padding-block: 0.3rem }
.cut { display: flex; flex-wrap: wrap; align-items: center; gap: 0.2rem 0.5rem }
.total { margin-top: 0.3rem; padding-top: 0.5rem; border-top: 1px solid var(--border); font-weight: 600 }
.number { white-space: nowrap }
del { color: var(--muted-foreground); font-weight: 400 }

.signature p { margin: 0; font-style: italic; overflow-wrap: anywhere }
.to-confirm .buttons > button { flex: 1; min-height: 2.75rem }
