.is-open { border-color: var(--primary-text) }
.check :global(:is(p, form)), .exchange { margin: 0; max-width: none }
.exchange li { align-items: center; gap: 0.5rem }
.exchange li > :global(:first-child) { flex: 1 1 10rem }
