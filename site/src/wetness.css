.wetness { display: flex; flex: none; align-items: center; gap: 6px }
button { background: #ffffff1a }
button:enabled:hover { background: #ffffff2e }

#wetness {
  width: 66px;
  color: var(--muted-foreground);
  font-variant-numeric: tabular-nums;
  text-align: center;
  white-space: nowrap;
}
