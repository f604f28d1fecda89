.wash-controls {
  grid-column: 1 / -1;
  display: flex;
  flex-wrap: wrap;
  align-items: center;
  justify-content: space-between;
  gap: 6px 8px;
  font-size: 13px;
}

.strength { display: grid; grid-template-columns: 68px 1fr 10px; align-items: center; gap: 8px; width: 100% }
.strength input { width: 100%; min-width: 0 }
.figure { color: var(--muted-foreground); font-size: 12px }

button, label { font-size: 13px }
.segmented button[aria-pressed=true] { background: var(--paper); color: #221e1b }
