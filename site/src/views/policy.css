.policy { display: flex; flex-direction: column; gap: 0.6rem; padding: 1rem 1.15rem }

label { gap: 0 }
.setting, .accounts div { display: flex; align-items: baseline; justify-content: space-between; gap: 0.5rem }
.setting b { font-size: 1.2rem; font-variant-numeric: tabular-nums; color: var(--gold) }

.accounts { display: grid; grid-template-columns: 1fr; gap: 0; padding-top: 0.6rem; border-top: 1px solid var(--edge) }
.accounts dt { color: var(--muted-foreground) }
.accounts dd { font-variant-numeric: tabular-nums }

.rule { font-size: 0.8rem }
.moral { margin-top: auto; padding-inline-start: 0.7rem; border-inline-start: 3px solid var(--gold) }

/* In one column, the sliders go straight under the picture that they change. */
@media (max-width: 64rem) {
  .policy { order: -1 }
}
