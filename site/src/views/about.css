.about { display: grid; grid-template-columns: repeat(auto-fit, minmax(16rem, 1fr)); gap: 1.5rem 2.5rem; padding: 1rem 1.15rem }
h2 { margin-bottom: 0.4rem; font-size: 1.05rem }
p { color: var(--muted-foreground) }
