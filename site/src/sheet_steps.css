ol { display: grid; grid-template-columns: repeat(3, minmax(0, 1fr)); margin: 0; padding: 0; list-style: none; }
li { display: grid; margin: 0; }
p { margin: 0; }
b { display: flex; align-items: center; gap: 0.3em; }

.small-steps { grid-auto-rows: minmax(0, 1fr); column-gap: 1cqw; }
.small-steps > li { grid-template-columns: 10cqw minmax(0, 1fr); gap: 0.7cqw; align-items: center; }

.large-steps { gap: 2.5rem 2rem; font-size: 1.25rem; }
.large-steps > li { grid-row: span 2; grid-template: subgrid / minmax(0, 1fr); gap: 0.75rem; }
.large-steps > li > :global(svg) { align-self: center; }

@media (max-width: 70rem) {
  .large-steps { grid-template-columns: repeat(2, minmax(0, 1fr)); }
}

@media (max-width: 46rem) {
  .large-steps { grid-template-columns: minmax(0, 1fr); }
}
