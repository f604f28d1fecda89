header { grid-area: top; display: flex; align-items: center; gap: 6px }
h1 { margin: 0 auto 0 0; font-size: 27px; font-style: italic; font-weight: 400 }

@media (width < 720px) {
  header { gap: 0 }
  h1 { font-size: 19px; line-height: 1 }
  header > :global(button) { flex: none; width: 40px; min-width: 0; padding: 0 }
  header > :global(.key-help), .words { display: none }
}

@media (height < 500px) and (orientation: landscape) {
  header { margin-bottom: 4px }
  h1 { font-size: 19px }
}
