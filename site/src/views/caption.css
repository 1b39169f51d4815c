.caption { padding: 0.7rem 1rem 0.2rem; font-variant-numeric: tabular-nums; overflow-wrap: anywhere }
strong { color: #ffe9c2 }

/* The words wrap on a phone, and the controls below mustn't jump about as they change. */
@media (max-width: 40rem) {
  .caption { min-height: 5.9rem }
}
