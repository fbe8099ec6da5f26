section { align-content: start; }
section:focus-visible { outline: none; }
p { display: grid; place-items: center; min-height: 6.25rem; margin: 0; text-align: center; }
.unreadable { color: var(--felt); }
