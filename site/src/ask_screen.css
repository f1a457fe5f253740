.ask, .ask fieldset { max-width: none }
.subject { display: grid; grid-template-columns: 1fr 4.5rem 5.5rem; gap: 0.5rem }
.subject :global(input), .subject :global(select) { width: 100% }
.ticking { width: 36rem; max-width: 100vw; padding-top: 0 }
.pinned { position: sticky; top: 0; z-index: 1; padding-block: 1rem 0.6rem; background: var(--popover) }

.jobs { display: grid; grid-template-columns: repeat(auto-fill, minmax(5.8rem, 1fr)); gap: 0.5rem }
.jobs label { position: relative; display: flex; flex-direction: column; align-items: center; gap: 0.35rem; padding: 0.7rem 0.2rem; border: 1px solid var(--border); border-radius: var(--radius); font-size: 0.85rem; text-align: center }
.jobs label:hover { background: var(--background) }
.jobs label:has(:checked) { border-color: var(--primary-text); box-shadow: inset 0 0 0 1px var(--primary-text); background: color-mix(in srgb, var(--primary) 8%, var(--card)) }
.jobs label:has(:focus-visible) { outline: 2px solid var(--ring); outline-offset: 2px }

/* The whole tile is the radio button. */
.jobs input { position: absolute; inset: 0; width: 100%; height: 100%; margin: 0; border-radius: 0; opacity: 0; cursor: pointer }
