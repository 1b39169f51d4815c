.verdict { display: grid; gap: 0.35rem; padding: 1rem 1.15rem }
.time { color: var(--muted-foreground) }

.time strong {
  margin-inline-end: 0.25rem;
  font: 500 3rem / 1 var(--font-heading);
  font-variant-numeric: lining-nums;
  color: var(--rose);
}
