.field { display: grid; gap: 0.3rem; }
.caption { display: flex; align-items: center; justify-content: space-between; gap: 1rem; font-weight: 600; }
.caption label { font-weight: inherit; }
.caption span { color: var(--primary-text); font-weight: 500; }
.caption select { width: auto; font-weight: 400; }
#name-count { margin-left: auto; color: var(--muted-foreground); font-weight: 400; }
small { color: var(--muted-foreground); }
textarea { min-height: 6rem; max-height: 13.2rem; font-size: 1rem; line-height: 1.45; }
input[type=range] { width: 100%; }
