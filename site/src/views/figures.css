.figures { display: grid; grid-template-columns: minmax(0, 1fr); gap: 1rem; padding: 1rem 1.15rem }
h2 { overflow-wrap: anywhere }

.measures { display: grid; grid-template-columns: repeat(auto-fit, minmax(9.5rem, 1fr)); gap: 1rem }
.measures div { display: block }
.now { font: 500 1.45rem / 1.3 var(--font-heading); font-variant-numeric: lining-nums; color: var(--gold) }
.was { font-size: 0.8rem }
