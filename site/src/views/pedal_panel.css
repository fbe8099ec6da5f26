section, #above-pedals { align-content: start; min-height: var(--kept-height); }
.pressed, .pressed #above-pedals { height: var(--kept-height); }
#above-pedals { display: grid; grid-template-columns: minmax(0, 1fr); gap: inherit; }

.row { --gap: 0.125rem; }

/* In one column the pedals come first, so that they share a screen with the strings. */
@media (max-width: 56rem) {
  section { order: -1; }
}
