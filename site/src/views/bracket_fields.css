.fields { max-height: max(12rem, 100svh - 29rem) }
.fields :global(td) { padding-block: 0.2rem; vertical-align: top }
.field { display: flex; flex-wrap: wrap; align-items: center; gap: 0.3rem 0.5rem }
.field > input { flex: 1 1 6.5rem; width: 100%; min-width: 4rem }
.field.name { min-width: 10.5rem }
.field:is(.to, .mean) { min-width: 7rem }
label { flex: none; gap: 0.35rem; white-space: nowrap }

/* On a phone, they get whatever room the rest of the editor leaves. */
@media (max-width: 40rem) {
  .fields { max-height: none }
}
