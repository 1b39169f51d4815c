.figures { display: grid; grid-template-columns: minmax(0, 1fr); gap: 1rem; padding: 1rem 1.15rem }
h2, .estimates { overflow-wrap: anywhere }

.measures { display: grid; grid-template-columns: repeat(auto-fit, minmax(9.5rem, 1fr)); gap: 1rem }
.measures div { display: block }
.now { font: 500 1.45rem / 1.3 var(--font-heading); font-variant-numeric: lining-nums; color: var(--gold) }
.was { font-size: 0.8rem }

.figures :global(tr) { --row-background: var(--panel) }
.figures :global(thead th) { background-color: var(--panel) }

/* In a narrower window the rows are cards, which have room of their own. */
@media (width > 48rem) {
  .figures :global(:is(th, td):first-child) { padding-inline-start: 0.9rem }
  .figures :global(:is(th, td):last-child) { padding-inline-end: 0.9rem }
  .figures :global(tbody tr:hover) { --row-background: var(--muted) }
}
