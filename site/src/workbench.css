.workbench { display: grid; grid-template-columns: minmax(0, 1.6fr) minmax(17rem, 1fr); gap: 2rem; align-items: center; min-height: 32rem; }
.waiting { grid-column: 1 / -1; text-align: center; color: var(--muted-foreground); font: italic 1.4rem var(--font-heading); }

.stage { background: radial-gradient(closest-side, #4a7bd055, transparent); }

.details { display: grid; gap: 1rem; }
header { display: flex; align-items: center; justify-content: space-between; gap: 1rem; }
header button { flex: none; }
h2 { margin: 0; font: 500 2.2rem/1.1 var(--font-heading); color: var(--candle); overflow-wrap: anywhere; }

figure { margin: 0; padding: 1rem 1rem 0.7rem; border-radius: 4px; background: var(--page); box-shadow: 0 10px 30px #0006; }
figcaption { margin-top: 0.2rem; color: #55647e; font-size: 0.85rem; text-align: center; }

@media (max-width: 70rem) {
  .workbench { grid-template-columns: minmax(0, 1fr); gap: 1.25rem; min-height: 12rem; }
}
