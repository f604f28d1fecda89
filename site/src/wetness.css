.wetness { display: flex; flex: none; align-items: center; gap: 6px }

#wetness {
  width: 66px;
  color: var(--muted-foreground);
  font-variant-numeric: tabular-nums;
  text-align: center;
  white-space: nowrap;
}
