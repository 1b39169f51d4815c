.timeline, .buttons, .stops { display: flex; align-items: center; gap: 0.5rem }
.timeline { padding: 0.25rem 1rem }
.buttons { flex-wrap: wrap; padding: 0.25rem 1rem 0.85rem }
.buttons .primary { min-width: 10.5rem }
.buttons select { width: auto }
.stops { flex-wrap: wrap; gap: 0; margin-inline-start: auto }
.stops button { padding-inline: 0.6rem }
.hold { padding: 0.375rem 0.5rem; white-space: nowrap }

/* The marks are placed along the line that the middle of the slider's thumb follows. */
.track { position: relative; flex: 1; margin-inline: 8px }
.track :global(input) { position: relative; width: calc(100% + 16px); margin-inline: -8px }
.track i { position: absolute; top: 50%; translate: -50% -50%; height: 1.2rem }

i { width: 4px; height: 0.9rem; border-radius: 2px }
.middle { background: #b3a5e6 }
.average { background: var(--rose) }

.clock { min-width: 7.5rem; text-align: end; font-variant-numeric: tabular-nums; color: var(--muted-foreground) }
.clock strong { color: var(--foreground) }

@media (max-width: 40rem) {
  .buttons .primary { flex: 1 }
  .stops { width: 100%; justify-content: space-between }
}

/* The stops close up to keep to one line, which only a wide font would break. */
@media (max-width: 24rem) {
  .stops button { gap: 0.25rem; padding-inline: 0.15rem }
}
