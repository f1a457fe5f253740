.draft-card { border: 1.5px dashed var(--primary-text) }
.draft-card form { max-width: none }
.outdated { padding: 0.75rem 1rem; border-radius: var(--radius); background: color-mix(in srgb, var(--vermilion) 12%, var(--card)) }
.outdated p { flex: 1 1 16rem }
.outdated button:not(.primary) { background: var(--card); box-shadow: inset 0 0 0 1px var(--border) }
.outdated strong { color: var(--vermilion) }
