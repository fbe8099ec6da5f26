form { display: grid; gap: 0.25rem; max-width: none; margin: 0; }
input { width: 100%; }
p { margin: 0; color: var(--felt); overflow-wrap: anywhere; }
