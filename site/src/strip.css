canvas {
  display: block;
  width: 100%;
  height: auto;
  aspect-ratio: 116 / 26;
  border-radius: 3px;
  background: var(--paper);
}
