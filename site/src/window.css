.window { margin-top: 2.5rem; }
header { display: flex; flex-wrap: wrap; align-items: baseline; gap: 0.2rem 1.25rem; margin-bottom: 1rem; }
h2 { margin: 0; font: 500 1.5rem var(--font-heading); }
header p { margin: 0; color: var(--muted-foreground); }

/* Each pane draws the bars to its right and below it, over one sky with snow along the sill. */
.panes {
  --wood: #8a6a4a;
  display: grid;
  grid-template-columns: repeat(auto-fill, minmax(min(16rem, 45%), 1fr));
  min-height: 12rem;
  margin: 0;
  padding: 0;
  overflow: hidden;
  list-style: none;
  border: 12px solid var(--wood);
  border-radius: 6px;
  background:
    radial-gradient(60% 4.5rem at 18% 100%, #9db9e855 98%, transparent) no-repeat,
    radial-gradient(55% 6.5rem at 85% 100%, #9db9e833 98%, transparent) no-repeat,
    radial-gradient(circle at 20% 30%, #fff8 1px, transparent 2px) 0 0 / 137px 163px,
    radial-gradient(circle at 70% 80%, #fff5 1.5px, transparent 2.5px) 0 0 / 211px 127px,
    linear-gradient(#12275a, #2c4f96);
  box-shadow: 0 14px 0 -2px #6d5238, 0 26px 40px #0007;
}

li { margin: 0; box-shadow: 3px 3px 0 3px var(--wood), inset 0 0 24px #0004; }

.pane { display: grid; gap: 0.4rem; justify-items: center; align-content: start; width: 100%; height: 100%; padding: 1.25rem 1rem 0.9rem; border-radius: 0; outline-offset: -8px; }
.pane:hover { background: #ffffff12; }

.hanger { display: grid; place-items: center; width: 100%; aspect-ratio: 400 / 356; transition: opacity 0.2s, rotate 0.6s; }
.pane:hover .hanger { rotate: -6deg; }
.growing .hanger { opacity: 0.45; }

.name { padding: 0.1rem 0.8rem; border-radius: 1rem; background: #0f2050; font: 1.1rem var(--font-heading); overflow-wrap: anywhere; }
[aria-pressed=true] .name { background: var(--candle); color: #14233f; }

.shortfall, .finer, .twin { padding: 0 0.6rem; border-radius: 1rem; background: #0f2050; color: #ffc4a8; overflow-wrap: anywhere; }

@media (prefers-reduced-motion: reduce) {
  .pane:hover .hanger { rotate: none; }
}
