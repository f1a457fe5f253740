.welcome { display: grid; grid-template-columns: repeat(auto-fit, minmax(min(22rem, 100%), 1fr)); place-content: center; align-items: center; gap: 2.5rem; max-width: 66rem; min-height: calc(100dvh - 8rem); margin-inline: auto; padding: 2rem 1.25rem }
h1 { font-size: clamp(2.6rem, 7vw, 4.2rem); line-height: 1.05 }
.desk { display: flex; align-items: center; gap: 0.6rem; font-weight: 600 }
.pitch { color: var(--muted-foreground); font-size: 1.15rem }
ol { display: grid; gap: 0.7rem; margin: 0; padding: 0; list-style: none }
li { display: flex; align-items: center; gap: 0.7rem }
li :global(svg) { width: 1.3rem; height: 1.3rem; color: var(--vermilion) }
.waves { height: 8rem; background: url(./waves.svg) 0 0 / 80px 40px; mask-image: linear-gradient(transparent, black) }
