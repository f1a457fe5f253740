.suggestion, .other-jobs { display: grid; gap: 0.4rem; padding-top: 1rem; border-top: 1px solid var(--border) }
.suggestion .two-lines { flex: 1 1 14rem }
.verdict { display: flex; align-items: start; gap: 0.45rem; font-size: 0.93rem }
.verdict :global(svg) { flex: none; margin-top: 0.15rem }
.verdict button { flex: none }
.would-do { --gap: 0.4rem }
.would-do, .other-jobs p { font-size: 0.93rem }
