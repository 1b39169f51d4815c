.paste-table { width: min(40rem, 100vw - 1rem); max-width: none }
form { display: grid; grid-template-columns: minmax(0, 1fr); gap: 0.75rem; max-width: none }
form > * { margin-block: 0 }
pre { tab-size: 5 }

/* Lines don't wrap, so that they can be counted. */
textarea { width: 100%; max-width: none; field-sizing: fixed; white-space: pre; overflow: auto; tab-size: 5.5rem }
.alert { overflow-wrap: anywhere }
