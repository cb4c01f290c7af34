/* The fold lines have to show from the back of the room. */
.large-steps { --line-width: 1.5; }

.whole-sheet { padding: 2.4%; border-radius: 2px; background: white; }
