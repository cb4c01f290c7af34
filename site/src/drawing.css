/* Pieces swing and fall outside the picture, where they mustn't catch a click. */
svg { display: block; width: 100%; overflow: visible; pointer-events: none; }

/* The hairline hides the seams between the layers. */
.paper { fill: var(--snow); stroke: var(--snow); stroke-width: 0.4; stroke-linejoin: round; }
.paper.readable { fill: var(--candle); stroke: var(--candle); }

.scrap { fill: #c3cfe0; }
.keep, .cuts { fill: white; stroke: #14233f; stroke-width: 0.35; stroke-linejoin: round; }
.bare .keep { stroke: none; }
.cuts { fill: none; }
.template text { fill: #55647e; font-size: 6.5px; letter-spacing: 0.12em; text-anchor: middle; }

.bridges { fill: none; stroke: var(--ember); stroke-linecap: round; }
.slits { fill: none; stroke: #1668e3; stroke-width: 1.4; stroke-linecap: round; }

.loose { fill: var(--ember); }
.ghost { fill: none; stroke: var(--ember); stroke-width: 0.5; opacity: 0.7; }
.falling { opacity: 0; transform-box: fill-box; transform-origin: center; }

@media screen and (prefers-reduced-motion: no-preference) {
  .unfolding .layer { animation: fan-out 1.1s 0.15s cubic-bezier(0.5, 0, 0.2, 1) backwards; }
  .unfolding .side { animation: flip 0.55s 0.1s ease-in-out backwards; }
  .falling { animation: fall 1.5s cubic-bezier(0.5, 0, 0.9, 0.6) backwards; }
  .falling:nth-child(odd) { --spin: -35deg; }
}

@keyframes fan-out { from { transform: rotate(0deg); } }
@keyframes flip { from { transform: scale(1); } }

@keyframes fall {
  from, 60% { opacity: 1; }
  to { transform: translateY(190px) rotate(var(--spin, 25deg)); }
}
