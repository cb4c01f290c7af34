.workbench { display: grid; grid-template-columns: minmax(0, 1.6fr) minmax(17rem, 1fr); gap: 2rem; align-items: center; min-height: 32rem; }
.waiting { grid-column: 1 / -1; text-align: center; color: var(--muted-foreground); font: italic 1.4rem var(--font-heading); }
.failure { grid-column: 1 / -1; display: grid; gap: 1rem; justify-items: center; }

.stage { background: radial-gradient(closest-side, #4a7bd055, transparent); }

.stage :global([role=tablist]) { justify-content: center; width: fit-content; margin: 0.5rem auto 0; }

.details { display: grid; gap: 1rem; }
h2 { margin: 0; font: 500 2.2rem/1.1 var(--font-heading); color: var(--candle); overflow-wrap: anywhere; }

figure { margin: 0; padding: 1rem 1rem 0.7rem; border-radius: 4px; background: var(--page); box-shadow: 0 10px 30px #0006; }
figcaption { margin-top: 0.2rem; color: #55647e; font-size: 0.85rem; text-align: center; }

h3 { margin: 0 0 0.5rem; font-size: 0.85rem; font-weight: 400; color: var(--muted-foreground); }
dl { display: flex; justify-content: space-between; gap: 0.75rem; margin: 0; }
dl div { display: flex; flex-direction: column-reverse; }
dt { font-size: 0.85rem; font-weight: 400; color: var(--muted-foreground); }
dd { margin: 0; font: 1.7rem/1.2 var(--font-heading); font-variant-numeric: lining-nums; }

@media (max-width: 70rem) {
  .workbench { grid-template-columns: minmax(0, 1fr); gap: 1.25rem; min-height: 12rem; }
}

/* On a phone, the names go between the flake and its template, so the flake is in sight while typing. */
@media (max-width: 46rem) {
  .workbench { display: contents; }
  .stage, .workbench > .waiting, .failure { grid-area: stage; }
  .details { grid-area: details; }
}
