header { display: flex; align-items: center; justify-content: space-between; gap: 6mm; margin-bottom: 2mm; }
h1 { margin: 0; font-size: 16pt; font-weight: 500; }
.scale { margin: 0; font-size: 8pt; }
.scale :global(.ruler) { height: 2mm; }

article { display: flex; align-items: center; justify-content: space-between; gap: 4mm; margin-top: 1mm; padding-top: 1.5mm; border-top: 0.2mm dashed #888; break-inside: avoid; }

/* The name's last line and those below it go in the empty corner above the wedge's point, so a name that wraps pushes the template down. */
.true-size { flex: none; }
hgroup { max-width: 52%; margin-bottom: calc(-22pt - var(--line-count, 2) * 12pt); }
hgroup:has(:global(p:nth-of-type(3))) { --line-count: 3; }
hgroup:has(:global(p:nth-of-type(4))) { --line-count: 4; }
h2 { margin: 0; font: 500 18pt/22pt var(--font-heading); }
hgroup :global(p) { font-size: 8.5pt; line-height: 12pt; }

.preview { flex: 0 1 66mm; min-width: 0; }
