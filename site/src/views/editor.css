.editor { width: min(64rem, 100vw - 1rem); max-width: none }
form { display: grid; grid-template-columns: minmax(0, 1fr); gap: 0.75rem; max-width: none }
form > * { margin-block: 0 }
.notes { padding-inline-start: 0.7rem; border-inline-start: 3px solid var(--gold); overflow-wrap: anywhere }
.notes p { margin: 0 }
