svg { display: block; width: 100%; }
path { stroke-linejoin: round; }

/* This isn't gray, since gray is to be cut away. */
.before { fill: #ffb27a; opacity: var(--flap-opacity, 0.3); }
.face, .behind { fill: white; stroke: #55647e; stroke-width: 0.7px; vector-effect: non-scaling-stroke; }
.face.flat { stroke: black; stroke-width: 1.5px; }

.crease, .arrow { fill: none; stroke: var(--crease); }
.arrow { stroke-linecap: round; }
.arrow.hidden { opacity: 0.3; }

circle { fill: white; stroke: var(--crease); }
text { fill: black; font-size: 13px; font-weight: 700; text-anchor: middle; }
