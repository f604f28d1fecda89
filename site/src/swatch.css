.dye-name { display: inline-flex; align-items: center; gap: 7px; vertical-align: top }
svg { flex: none; width: 11px; height: 11px; border-radius: 50%; box-shadow: 0 0 0 1px #fff4 }
.drop { width: 22px; height: 22px; box-shadow: 0 0 0 2px #fbf7eecc }
