.desk {
  grid-area: desk;
  container-type: size;
  display: grid;
  place-items: center;
}

.sheet {
  position: relative;
  width: min(100cqw, 100cqh * var(--shape));
  aspect-ratio: var(--shape);
  background: var(--paper);
  box-shadow: 0 1px 2px #0008, 0 12px 36px #0007;
}

canvas, svg {
  position: absolute;
  inset: 0;
  width: 100%;
  height: 100%;
}

canvas { cursor: crosshair; touch-action: none; user-select: none }
svg { pointer-events: none }

circle, line { fill: none; vector-effect: non-scaling-stroke }
.halo { stroke: #fff7; stroke-width: 3 }
.outline { stroke: #332d28aa; stroke-width: 1 }

/* A middle gray shows on black ink as well as on bare paper. */
.middle { stroke: #8a817899; stroke-width: 1; stroke-dasharray: 6 6 }

@media (width < 1000px) and ((height >= 500px) or (orientation: portrait)) {
  .desk { container-type: inline-size }
  .sheet { width: min(100cqw, 76svh * var(--shape)) }
}
