p { margin: 0; color: #444; }
.cut-as { font-weight: 600; color: black; }
