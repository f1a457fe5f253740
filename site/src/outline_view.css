.totals { display: grid; grid-template-columns: repeat(auto-fit, minmax(7rem, 1fr)); gap: 0.6rem; margin: 0 0 0.5rem }
.totals > div { display: flex; flex-direction: column-reverse; justify-content: start; padding: 0.75rem 0.9rem; border-radius: var(--radius); background: color-mix(in srgb, var(--primary) 9%, var(--card)); overflow-wrap: anywhere }
.totals dd { margin: 0; color: var(--primary-text); font: 700 1.5rem var(--font-heading) }
.totals dt { color: var(--foreground) }

/* Each level draws one more guide line down its side. */
.steps { margin: 0; padding: 0; list-style: none }
.step { --indent: calc(var(--level, 0) * 1.6rem); margin: 0; padding: 0.35rem 0 0.35rem var(--indent); background: repeating-linear-gradient(to right, transparent 0 0.65rem, var(--border) 0.65rem 0.78rem, transparent 0.78rem 1.6rem) 0 0 / var(--indent) 100% no-repeat }
.level-1 { --level: 1 }
.level-2 { --level: 2 }
.level-3 { --level: 3 }
.step .row { gap: 0 0.45rem }

.mark { --tone: var(--success); display: inline-grid; place-items: center; width: 1.4rem; height: 1.4rem; border-radius: 50%; background: color-mix(in srgb, var(--tone) 16%, var(--card)) }
.mark.swapped { --tone: var(--vermilion) }
.mark :global(svg) { width: 0.9rem; height: 0.9rem; color: var(--tone) }

.note { margin: 0.15rem 0 0; font-size: 0.93rem }
.note small { white-space: nowrap }
.row:has(.mark) + .note { margin-left: 1.85rem }
