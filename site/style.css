@import "stet/look";

@palette { color: #f2b544; gray: cool }

:root {
  --font-heading: "Iowan Old Style", "Palatino Linotype", Georgia, "Liberation Serif", serif;
  --night: #100e1d;
  --panel: #1a172b;
  --edge: #312c49;
  --gold: #ffd166;
  --rose: #ff7c98;
}

/* The look's grays give way to the indigo of the night. */
html, body { background: var(--night) }

.dark {
  --background: var(--night);
  --card: var(--panel);
  --popover: var(--panel);
  --border: var(--edge);
  --secondary: #2b2644;
  --muted: #2b2644;
  --accent: #373156;
}

main {
  display: grid;
  gap: 1rem;
  grid-template-columns: minmax(0, 1fr);
  max-width: 110rem;
  margin-inline: auto;
  padding: 1rem clamp(0.75rem, 2vw, 2rem) 3rem;
}

h1 { font-size: 2rem; font-weight: 500; color: #ffe9c2 }
h2 { font-size: 1.25rem; font-weight: 500; color: #ffe9c2 }

.masthead { display: flex; flex-wrap: wrap; align-items: center; justify-content: space-between; gap: 0.75rem 1.5rem }

main > .alert { margin: 0; overflow-wrap: anywhere }

.hall { display: grid; gap: 1rem; grid-template-columns: minmax(0, 1fr) 21rem }
.hall aside { display: grid; gap: 1rem; grid-template: auto 1fr / minmax(0, 1fr) }

/* A screen this large is likely to be read from the back of a classroom. */
@media (min-width: 1700px) and (min-height: 900px) {
  :root { font-size: 120% }
}

@media (max-width: 64rem) {
  .hall { grid-template-columns: minmax(0, 1fr) }
}

.panel, dialog { --background: var(--panel) }
.panel { background: var(--panel); border: 1px solid var(--edge); border-radius: 0.9rem }
.panel :is(h2, p, dl) { margin-block-end: 0 }

input[type="range"] { width: 100%; margin: 0; accent-color: var(--gold) }
