svg { display: block; width: 100%; overflow: visible; }

/* A line to cut is solid and dark. A line to fold is dashed and orange. */
.edge { fill: white; stroke: black; stroke-width: 0.7; }
.line { fill: none; stroke: var(--crease); stroke-width: var(--line-width, 0.5); stroke-dasharray: 5 3.5; }

/* These two lines of type fill a circle of `number_radius`, in square.stet. */
circle { fill: white; stroke: var(--crease); stroke-width: 0.6; }
text { fill: black; text-anchor: middle; }
.word { font-size: 5.5px; }
.digit { font-size: 12px; font-weight: 700; }

.packet-label { display: flex; justify-content: center; color: black; }
