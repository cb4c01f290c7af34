@media screen {
  #printout { display: none; }
}

.caution { margin-top: -0.4rem; color: #ffc4a8; }

#printout { color: black; }

header { display: flex; align-items: center; justify-content: space-between; gap: 6mm; margin-bottom: 2mm; }
h1 { margin: 0; font-size: 16pt; font-weight: 500; }
.scale { margin: 0; font-size: 8pt; }
#ruler { display: block; box-sizing: border-box; width: 50mm; height: 2mm; border: 0.3mm solid black; border-top: none; }

article { display: flex; align-items: center; justify-content: space-between; gap: 4mm; margin-top: 1mm; padding-top: 1.5mm; border-top: 0.2mm dashed #888; break-inside: avoid; }

/* The name goes in the empty corner above the wedge's point. */
.true-size { position: relative; flex: none; }
hgroup { position: absolute; top: 0; left: 0; max-width: 52%; }
h2 { margin: 0; overflow: hidden; font: 500 18pt/1.2 var(--font-heading); text-overflow: ellipsis; white-space: nowrap; }
hgroup p { margin: 0; font-size: 8.5pt; color: #444; }

/* The preview is blue on white, which takes less ink than white on blue. */
.preview { flex: 0 1 66mm; min-width: 0; --snow: #5f86c4; --candle: #1d3d78; }
