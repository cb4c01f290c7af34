/* On the smaller paper 1cqw is 2 mm. The head and the square come to 269 mm, which Letter has room for. */
article { container-type: inline-size; color: black; }

.head {
  display: grid;
  grid-template: "title preview" 7.5cqw "steps preview" minmax(0, 1fr) "key scale" 3.5cqw / minmax(0, 1fr) var(--preview-width);
  height: 33.5cqw;
  margin-bottom: 1cqw;
  font-size: 1.5cqw;
  line-height: 1.2;
}

hgroup { grid-area: title; display: flex; flex-wrap: wrap; align-content: start; gap: 0 2cqw; }

/* sheet.stet sets the size of this type, since a long name is fitted by it. */
h2 { width: 100%; margin: 0; font: 500 1em/4.8cqw var(--font-heading); }
hgroup :global(p) { font-size: inherit; line-height: inherit; }

.small-steps { grid-area: steps; }

.key { grid-area: key; display: flex; align-items: end; gap: 3cqw; margin: 0; }
.key span::before { content: ""; display: inline-block; width: 5cqw; margin-right: 0.7cqw; border-top: 0.2cqw solid black; vertical-align: middle; }
.key .dashed::before { border-top: 0.2cqw dashed var(--crease); }

.preview { grid-area: preview; align-self: center; }

.scale { grid-area: scale; align-self: end; display: grid; justify-items: end; margin: 0; font-size: 1.25cqw; }
.scale :global(.ruler) { height: 1cqw; }
