.fields { max-height: max(12rem, 100svh - 29rem) }
.fields :global(td) { padding-block: 0.2rem }
input { width: 100%; min-width: 4rem }
