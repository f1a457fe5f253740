/* An editor's seal, pressed a little askew. */
.stamp { display: inline-grid; place-items: center; flex: none; width: 2.7rem; height: 2.7rem; border: 4px double var(--vermilion); border-radius: 0.6rem; rotate: -6deg }
.stamp :global(svg) { width: 1.4rem; height: 1.4rem; color: var(--vermilion); stroke-width: 3 }
.greeting { margin: 0; font: italic 1.15rem/1.5 var(--font-heading) }
.batches { padding-top: 1rem; border-top: 1px solid var(--border) }
