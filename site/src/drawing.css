svg { display: block; width: 100%; }

/* The hairline hides the seams between the layers. */
.paper { fill: var(--snow); stroke: var(--snow); stroke-width: 0.4; stroke-linejoin: round; }
.paper.readable { fill: var(--candle); stroke: var(--candle); }

.scrap { fill: #c3cfe0; }
.keep { fill: white; stroke: #14233f; stroke-width: 0.5; stroke-linejoin: round; }
.template text { fill: #55647e; font-size: 6.5px; letter-spacing: 0.12em; text-anchor: middle; }
