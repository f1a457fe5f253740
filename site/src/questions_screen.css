.questions { display: grid; grid-template-columns: repeat(auto-fill, minmax(min(20rem, 100%), 1fr)); gap: 1rem }
.question { display: grid; align-content: space-between; gap: 1rem; color: inherit; text-decoration: none }
.question:hover { border-color: var(--primary-text) }
