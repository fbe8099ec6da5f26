.chart { width: 42rem; max-width: calc(100vw - 1.5rem); --code-max-height: 55dvh; }
.chart-bar { justify-content: end; }

/* In a small monospaced font, ♮ and ♯ are hard to tell apart. */
.chart :global(pre), .chart :global(code) { font: 1rem/1.6 var(--font-sans); }
