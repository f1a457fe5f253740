.is-open { border-color: var(--primary-text) }
.exchange { margin: 0 }
.exchange li { align-items: center; gap: 0.5rem }
.exchange li > :global(:first-child) { flex: 1 1 10rem }
