.recipe-dialog { width: 46rem }
.part-fields { display: grid; grid-template-columns: 1fr 5rem 5.5rem 10rem 2.25rem; gap: 0.5rem; align-items: start }
.part-fields :global(input), .part-fields :global(select) { width: 100% }

@media (max-width: 40rem) {
  .part-fields { grid-template-columns: 4rem 5rem 1fr 2.25rem; grid-auto-flow: dense; margin-bottom: 0.5rem }
  .part-fields > :first-child { grid-column: 1 / 4 }
  .part-fields > :global(:nth-child(2)) { grid-column: 1 }
  .part-fields > :global(:nth-child(3)) { grid-column: 2 }
  .part-fields > :nth-child(4) { grid-column: 3 / 5 }
}
