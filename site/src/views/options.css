.options { width: 42rem; max-width: calc(100vw - 1.5rem); }
ul { display: grid; grid-template-columns: repeat(auto-fill, minmax(9rem, 1fr)); gap: 0.5rem; max-height: 55dvh; overflow-y: auto; margin: 1rem 0; padding: 4px; list-style: none; }
li { margin: 0; }

li button {
  display: grid;
  justify-content: center;
  justify-items: center;
  gap: 0.125rem;
  width: 100%;
  height: 100%;
  padding: 0.625rem 0.25rem;
  border: 1px solid transparent;
  border-radius: 0.5rem;
  background: var(--raised);
}

li button:hover { border-color: var(--muted-foreground); }
li button[aria-pressed="true"] { border-color: var(--gold); color: var(--gold); }
.notes { font-size: 0.8rem; }
