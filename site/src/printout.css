@media screen {
  #printout { display: none; }
}

#printout { color: black; overflow-wrap: anywhere; }

/* The larger square leaves 4.7 mm on each side of Tabloid, so a sheet is centered on a page with no margins and no tint. */
.sheets { background: none; }
.page { page: sheet; margin: 0 auto; padding-top: 5mm; break-inside: avoid; }
.page + * { break-before: page; }
