.part { --gap: 0.55rem; margin-block: 0.2rem }

.totals { display: grid; grid-template-columns: repeat(auto-fit, minmax(7rem, 1fr)); gap: 0.6rem; margin: 0 }
.totals > div { display: flex; flex-direction: column-reverse; justify-content: start; padding: 0.75rem 0.9rem; border-radius: var(--radius); background: color-mix(in srgb, var(--primary) 9%, var(--card)); overflow-wrap: anywhere }
.totals dd { margin: 0; color: var(--primary-text); font: 700 1.5rem var(--font-heading) }
.totals dt { color: var(--foreground) }

/* Each level draws one more guide line down its side. */
.steps { margin: 0; padding: 0; list-style: none }
.step { --indent: calc(var(--level, 0) * 1.6rem); display: flex; align-items: start; gap: 0.5rem; margin: 0; padding: 0.3rem 0 0.3rem var(--indent) }
.step { background: repeating-linear-gradient(to right, transparent 0 0.65rem, var(--border) 0.65rem 0.78rem, transparent 0.78rem 1.6rem) 0 0 / var(--indent) 100% no-repeat }
.step :global(button) { flex: none; font-size: 0.85rem }
.level-1 { --level: 1 }
.level-2 { --level: 2 }
.words { flex: 1; color: var(--muted-foreground) }
.words strong { color: var(--foreground) }
.swapped strong { font-weight: 400 }

.mark { --tone: var(--success); display: inline-grid; place-items: center; flex: none; width: 1.4rem; height: 1.4rem; border-radius: 50%; background: color-mix(in srgb, var(--tone) 16%, var(--card)) }
.swapped .mark { --tone: var(--primary-text) }
.mark :global(svg) { width: 0.9rem; height: 0.9rem; color: var(--tone) }

.method { display: grid; gap: 0.4rem; margin: 0; padding-left: 1.4rem; list-style: decimal }
.method small { display: inline-block }
