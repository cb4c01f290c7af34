@import "stet/look";

@palette { color: #7fb2ff; gray: cool }

:root {
  --font-heading: "Iowan Old Style", "Palatino Linotype", Palatino, Georgia, serif;
  --snow: #f6faff;
  --candle: #ffdf94;
  --ember: #ff7a45;
  --crease: #e2571c;
  --page: #fffdf8;
}

@media screen {
  html { background: #0b1730; }
  body { background: linear-gradient(#0b1730, #17325f 42rem, #0b1730 95rem); }
  main.dark {
    --background: #0b1730;
    --card: #0f1f3d;
    --popover: #14284c;
    --secondary: #27467c;
    --muted: #1d3868;
    --muted-foreground: #aebfdd;
    --border: #ffffff24;
    background: none;
  }
}

main { max-width: 88rem; margin: 0 auto; padding: 1.5rem clamp(1rem, 3vw, 2.5rem) 4rem; }

.studio {
  display: grid;
  grid-template: "title title" auto "panel bench" 1fr / 18.5rem minmax(0, 1fr);
  gap: 1.25rem 2rem;
}

.studio > hgroup { grid-area: title; display: flex; flex-wrap: wrap; align-items: baseline; gap: 0.2rem 1.25rem; }
.studio h1 { font-size: 1.9rem; font-weight: 500; }
.studio > hgroup p { margin: 0; color: var(--muted-foreground); }

.panel {
  grid-area: panel;
  align-self: start;
  display: grid;
  gap: 1rem;
  padding: 1.1rem;
  border: 1px solid var(--border);
  border-radius: 14px;
  background: #ffffff0d;
}

.how-to { margin-top: 4rem; }
.how-to > h2 { margin: 0 0 1.25rem; font: 500 1.5rem var(--font-heading); }

/* A printed preview is blue on white, which takes less ink than white on blue. */
.preview { --snow: #5f86c4; --candle: #1d3d78; }

/* Both printouts ask for upright paper, and leave its size to the teacher. */
@page { size: portrait; margin: 12mm; }
@page sheet { margin: 0; }

@media print {
  html, body { background: white; }
  main { display: none; }
}

@media (max-width: 46rem) {
  .studio { grid-template: "title" "stage" "panel" "details" / minmax(0, 1fr); }
  .studio h1 { font-size: 1.6rem; }
}
