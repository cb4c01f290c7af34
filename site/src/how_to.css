/* The fold lines have to show from the back of the room. */
.large-steps { --line-width: 1.5; }

/* The night sky would turn a see-through flap gray. The sheet is white, and stays as it's printed. */
.large-steps { --flap-opacity: 1; }
.whole-sheet { --flap-opacity: initial; padding: 2.4%; border-radius: 2px; background: white; }
