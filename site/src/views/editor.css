.editor { width: min(64rem, 100vw - 1rem); max-width: none }
form { display: grid; grid-template-columns: minmax(0, 1fr); gap: 0.75rem; max-width: none }
form > * { margin-block: 0 }
.notes { padding-inline-start: 0.7rem; border-inline-start: 3px solid var(--gold); overflow-wrap: anywhere }
.preface p { margin: 0 }

/* On a phone the rows shrink, and then the words above them, so that the buttons stay in sight. The
   bottom margin is the footer's own, so it's kept if the whole editor still has to scroll. */
@media (max-width: 40rem) {
  .editor[open] { display: flex; flex-direction: column; max-height: calc(100dvh - 1rem); padding-block: 1rem 0 }
  form { display: flex; flex-direction: column; gap: 0.5rem; min-height: 0 }
  form > * { flex: none }
  form > .rows { flex-shrink: 100000; min-height: 8rem }
  form > .preface { flex-shrink: 1; min-height: 3.5rem }
  form > footer { padding-block-end: 1.5rem }
}
