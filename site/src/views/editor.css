.editor { width: min(64rem, 100vw - 1rem); max-width: none }
form { display: grid; grid-template-columns: minmax(0, 1fr); gap: 0.75rem; max-width: none }
form > * { margin-block: 0 }
