@import "stet/look";

/* Indigo on warm paper, with the vermilion of a seal for the brand and for approvals. */
@palette { color: #27477a; gray: warm }

:root {
  --radius: 0.6rem;
  --font-size: 15px;
  --font-heading: "Iowan Old Style", "Hiragino Mincho ProN", Georgia, "Liberation Serif", serif;
  --vermilion: #bf3a21;
}

@media screen and (prefers-color-scheme: light) {
  :root { --background: #fbf8f2 }
}

@media screen and (prefers-color-scheme: dark) {
  :root { --vermilion: #f0866f }
}

h1 { font-size: clamp(1.7rem, 5vw, 2.1rem) }
h2 { font-family: var(--font-heading); font-size: 1.35rem }

.brand { font-family: var(--font-heading); font-size: 1.15rem }
.seal { display: inline-grid; place-items: center; flex: none; width: 1.8em; height: 1.8em; border-radius: 50%; background: #bf3a21 }
.seal svg { width: 1em; height: 1em; color: white }
.account-name { max-width: 12rem; overflow: hidden; text-overflow: ellipsis }

.two-lines { display: grid; overflow-wrap: anywhere }
.two-lines > * { margin: 0 }
.two-lines small { color: var(--muted-foreground); white-space: normal; font-weight: 400 }
.chips { display: flex; flex-wrap: wrap; gap: 0.4rem; margin: 0; padding: 0; list-style: none }
.field-pair { display: grid; grid-template-columns: repeat(auto-fit, minmax(11rem, 1fr)); gap: 1rem; align-items: start }
.eyebrow { color: var(--muted-foreground); font-size: 0.75rem; font-weight: 600; letter-spacing: 0.07em; text-transform: uppercase }
.typed { white-space: pre-line; overflow-wrap: anywhere }
.draft-card > .alert { max-width: none; margin: 0 }
.titled { display: flex; flex-wrap: nowrap; align-items: center; justify-content: start; gap: 0.9rem; overflow-wrap: anywhere }

/* Words that were typed for a form that has since gone. */
main > .draft { padding: 0.75rem 1rem; border-radius: var(--radius); background: color-mix(in srgb, var(--warning) 14%, var(--card)); overflow-wrap: anywhere }
main > .draft button { background: var(--card) }

.with-aside { display: grid; grid-template-columns: minmax(0, 1fr); gap: 1.5rem; align-items: start; overflow-wrap: anywhere }
.lists { --gap: 0.5rem }
.lists > * + h3 { margin-top: 0.4rem }

@media (min-width: 56rem) {
  .with-aside { grid-template-columns: minmax(0, 1fr) 23.5rem }
  .aside-first > aside { order: 1 }
}

/* Each job has a hue of its own. */
.job-icon { --hue: 250; display: inline-grid; place-items: center; flex: none; width: 2.6rem; height: 2.6rem; border-radius: 50%; background: oklch(75% 0.15 var(--hue) / 22%) }
.job-icon svg { width: 50%; height: 50%; color: color-mix(in oklab, oklch(62% 0.17 var(--hue)) 65%, var(--foreground)) }
header > .job-icon { width: 3.6rem; height: 3.6rem }
.job-sweetness { --hue: 355 }
.job-heat { --hue: 30 }
.job-stock, .job-coating, .job-texture { --hue: 65 }
.job-sourness, .job-richness { --hue: 100 }
.job-aroma { --hue: 150 }
.job-seasoning { --hue: 305 }

/* A checkbox that's drawn as a pill. */
.tick { --tone: var(--success); display: inline-flex; align-items: center; gap: 0.4rem; padding: 0.3rem 0.7rem 0.3rem 0.55rem; border: 1px solid var(--border); border-radius: 1rem; background: var(--card); font-size: 0.85rem; cursor: pointer }
.tick.avoid { --tone: var(--vermilion) }
.tick input { margin: 0 }
.tick input:checked { border-color: var(--tone); background-color: var(--tone) }
.tick:has(:checked) { border-color: var(--tone); background: color-mix(in srgb, var(--tone) 11%, var(--card)) }

/* Signing in */
.sign-in { width: 100%; max-width: 24rem; margin-inline: auto }
.signed-out { visibility: hidden }
.sign-in-again { width: 26rem; border: 0; background: none; box-shadow: none }
.sign-in-again[open] { display: grid; gap: 1rem }
.sign-in-again > .row { order: -1 }
.sign-in-again::backdrop { background: var(--background) }
fieldset[name=code] { display: contents }
