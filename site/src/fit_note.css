#fit-note { display: grid; gap: 0.5rem; justify-items: start; padding: 0.7rem 0.9rem; border-left: 3px solid var(--ember); border-radius: 0 8px 8px 0; background: #ff7a451f; }
#fit-note:not(:has(p)) { display: none; }
p { margin: 0; overflow-wrap: anywhere; }
