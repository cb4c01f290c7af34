/* Each printout gives it a height. */
.ruler { display: block; box-sizing: border-box; border: 0.3mm solid black; border-top: none; }
