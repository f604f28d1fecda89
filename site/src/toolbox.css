.toolbox {
  grid-area: tools;
  z-index: 1;
  display: grid;
  align-content: center;
  gap: 6px;
}

.tool {
  display: grid;
  justify-items: center;
  justify-content: center;
  gap: 5px;
  padding: 12px 2px 9px;
  border-radius: 12px;
  color: var(--muted-foreground);
  font-size: 13px;
  white-space: nowrap;
}

.tool:hover { background: #ffffff12; color: var(--foreground) }
.tool[aria-pressed=true] { background: var(--paper); color: #221e1b }
.symbol { width: 24px; height: 24px }

.size { margin-top: 10px; color: var(--muted-foreground); font-size: 13px; text-align: center }
.size input { width: 100%; min-width: 0 }

@media (width < 1000px) and ((height >= 500px) or (orientation: portrait)) {
  .toolbox { grid-template-columns: repeat(6, 1fr); gap: 4px }
  .tool { padding: 8px 0 5px }
  .size { grid-column: 1 / -1; display: flex; align-items: center; gap: 12px; margin: 0 }
}

@media (height < 500px) and (orientation: landscape) {
  .toolbox { grid-template-columns: 1fr 1fr; gap: 2px }
  .tool { padding: 7px 0 4px; font-size: 12px }
  .size { grid-column: 1 / -1; display: flex; align-items: center; gap: 8px; margin-top: 6px }
}
