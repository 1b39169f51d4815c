canvas {
  display: block;
  width: 100%;
  height: max(20rem, 100svh - 20rem);
}
