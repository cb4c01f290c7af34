ol { display: grid; grid-template-columns: repeat(3, minmax(0, 1fr)); margin: 0; padding: 0; list-style: none; }
li { display: grid; margin: 0; }
p { margin: 0; }
b { display: flex; align-items: center; gap: 0.3em; }

.steps { grid-area: steps; grid-auto-rows: minmax(0, 1fr); column-gap: 1cqw; }
.steps li { grid-template-columns: 10cqw minmax(0, 1fr); gap: 0.7cqw; align-items: center; }
