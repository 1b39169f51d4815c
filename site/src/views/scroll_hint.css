.hinted { position: relative; display: flex; flex-direction: column }

/* A field that gets the focus is scrolled clear of the hint. */
.hinted > :global(:first-child) { overflow-y: auto; scroll-padding-block-end: 2.5rem }

/* It lies over the bottom of the box, which fades out under it. */
.more {
  position: absolute;
  inset: auto 0 0;
  display: flex;
  align-items: center;
  justify-content: center;
  gap: 0.25rem;
  max-width: none;
  margin: 0;
  padding-block-start: 1rem;
  font-size: 0.8125rem;
  color: var(--gold);
  background: linear-gradient(transparent, var(--panel) 1.1rem);
  pointer-events: none;
}
