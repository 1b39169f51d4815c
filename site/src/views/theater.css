.theater { align-self: start; overflow: hidden }
.theater :global([role="tablist"]) { margin: 0; padding-inline: 1rem }

.theater :global([role="tabpanel"]) {
  position: relative;
  height: max(20rem, min(100svh - 18.5rem, 90vw));
  margin: 0;
  padding: 0;
}
