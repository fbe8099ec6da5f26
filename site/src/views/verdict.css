header { display: flex; align-items: center; gap: 0 0.75rem; min-height: 2rem; }

/* If a long name made the page scroll sideways, it would slide back when a pedal changed that. */
#tuning-name { margin: 0; font-size: min(1.45rem, 6.2vw); white-space: nowrap; }
.printed { margin-left: auto; color: var(--ivory); }
.spelling { word-spacing: 0.2em; }

/* There's always room for two lines, so that the pedals seldom move from chord to chord. */
.verdict { display: flex; align-items: start; justify-content: space-between; gap: 1rem; min-height: 2lh; }
p { margin: 0; color: var(--muted-foreground); }
strong { font-weight: 500; color: var(--ivory); }
.misfit { color: var(--felt); }
label { flex: none; }

@media (max-width: 32rem) {
  .verdict { min-height: 3lh; }
  .spelling { display: none; }
}
