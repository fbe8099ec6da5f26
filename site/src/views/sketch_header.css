header { display: flex; flex-wrap: wrap; align-items: baseline; gap: 0.375rem 0.625rem; }
.buttons { display: flex; flex-wrap: wrap; justify-content: end; gap: 0.25rem; margin-left: auto; }
.play { width: 4.75rem; }

/* The total's digits mustn't decide whether the buttons go on the next line. */
.total { width: 4.5rem; white-space: nowrap; }
