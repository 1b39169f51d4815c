.fields { max-height: max(12rem, 100svh - 29rem) }
.fields :global(td) { padding-block: 0.2rem; align-items: center }
.field { display: flex; align-items: center; gap: 0.5rem }
.field > input { width: 100%; min-width: 4rem }
.field.name > input { min-width: 11.5rem }
.field.to > input { min-width: 5.5rem }
label { flex: none; gap: 0.35rem; white-space: nowrap }
