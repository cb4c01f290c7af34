ol { display: grid; grid-template-columns: repeat(4, minmax(0, 1fr)); gap: 1.5rem; margin: 0; padding: 0; list-style: none; }
li { margin: 0; text-align: center; }
p { margin: 0.4rem auto 0; max-width: 15rem; }
svg { display: block; width: 100%; max-width: 11rem; margin: 0 auto; }

path { stroke-linejoin: round; stroke-width: 0.8; }
.before { fill: #8fa6cc55; stroke: #8fa6cc; }
.after { fill: white; stroke: #55647e; }
.creases { fill: none; stroke: var(--ember); stroke-width: 1.6; stroke-dasharray: 4 2.5; }

@media screen and (max-width: 46rem) {
  ol { grid-template-columns: repeat(2, minmax(0, 1fr)); }
}

@media print {
  ol { gap: 4mm; font-size: 8.5pt; line-height: 1.25; }
  svg { max-width: 26mm; }
  p { margin-top: 1mm; }
}
