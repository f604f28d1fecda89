.toolbox {
  grid-area: tools;
  z-index: 1;
  display: grid;
  align-content: center;
  gap: 6px;
}

.tool {
  display: grid;
  justify-items: center;
  justify-content: center;
  gap: 5px;
  padding: 12px 2px 9px;
  border-radius: 12px;
  color: var(--muted-foreground);
  font-size: 13px;
  white-space: nowrap;
}

.tool:hover { background: #ffffff12; color: var(--foreground) }
.tool[aria-pressed=true] { background: var(--paper); color: #221e1b }
.symbol { width: 24px; height: 24px }

.mirror {
  display: flex;
  flex-direction: column;
  align-items: center;
  justify-content: end;
  gap: 8px;
  padding: 12px 0 0;
  color: var(--muted-foreground);
  font-size: 13px;
}

.mirror input { margin: 0 }

.size { margin-top: 10px; color: var(--muted-foreground); font-size: 13px; text-align: center }
.size input { width: 100%; min-width: 0 }

@media (height < 680px) {
  .toolbox { gap: 2px }
  .tool { padding-block: 7px 4px }
}

@media (width < 1000px) and ((height >= 500px) or (orientation: portrait)) {
  /* Mirror shares the tools' row, since a short window may end just below it. */
  .toolbox { grid-template-columns: repeat(7, 1fr); gap: 4px 2px }
  .tool, .mirror { padding: 8px 0 5px; font-size: clamp(11px, 3.2vw, 13px) }
  .size { grid-column: 1 / -1; display: flex; align-items: center; gap: 12px; margin: 0 }
}

@media (height < 500px) and (orientation: landscape) {
  .toolbox { grid-template-columns: 1fr 1fr; gap: 2px }
  .tool { gap: 2px; padding: 5px 0 2px; font-size: 12px }
  .mirror { grid-column: 1 / -1; flex-direction: row; justify-content: center; padding: 6px 0 }
  .size { grid-column: 1 / -1; display: flex; align-items: center; gap: 8px; margin-top: 0 }
}
