.bottles { display: grid; grid-template-columns: repeat(3, 1fr); gap: 5px }

.bottle {
  display: grid;
  justify-items: center;
  justify-content: center;
  gap: 3px;
  padding: 8px 0 4px;
  border-radius: 10px;
  background: #ffffff0d;
  color: var(--muted-foreground);
  font-size: 13px;
}

.bottle:hover { background: #ffffff1c; color: var(--foreground) }
.bottle[aria-pressed=true] { background: var(--paper); color: #221e1b }

.dropper:first-of-type { margin-top: 8px }
.dropper { display: grid; grid-template-columns: 68px 1fr 10px; align-items: center; gap: 8px; font-size: 13px }
.dropper input { width: 100%; min-width: 0 }
.drops, .note { color: var(--muted-foreground); font-size: 12px }
.note { margin-top: 4px }
