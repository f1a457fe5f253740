.search { flex: 0 1 22rem }
.shelves { columns: 26rem; column-gap: 1.25rem }
.shelf { break-inside: avoid; margin-bottom: 1.25rem; padding-bottom: 0.5rem }
.shelf > .row { margin-bottom: 0.5rem; color: var(--primary-text) }
.shelf li { flex-wrap: nowrap; align-items: center; gap: 0.4rem; padding-block: 0.5rem }
.shelf .two-lines { flex: 1; min-width: 0 }
.shelf .tick { flex: none; align-self: center }
.shelf .avoid { min-width: 5.9rem }
.avoided strong { color: var(--muted-foreground); text-decoration: line-through }
