header { grid-area: top; display: flex; align-items: center; gap: 6px }
h1 { margin: 0 auto 0 0; font-size: 27px; font-style: italic; font-weight: 400 }
