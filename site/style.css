@import "stet/look";

@palette { color: #e9a35b; gray: warm }

:root {
  --paper: #fbf7ee;
  --radius: 10px;
  --font-heading: "Iowan Old Style", "Palatino Linotype", Palatino, Georgia, "Liberation Serif", serif;
}

body { background: radial-gradient(ellipse at 45% 40%, #38322d, #1c1917 85%) #1c1917 }

.studio {
  display: grid;
  grid-template:
    "top   top"    auto
    "tools desk"   minmax(0, 1fr)
    "tools advice" auto
    / 80px minmax(0, 1fr);
  gap: 14px 22px;
  height: 100dvh;
  min-height: 560px;
  padding: 14px 22px;
}

.studio > header { grid-area: top; display: flex; align-items: center; gap: 6px }
.studio > header h1 { margin-inline-end: auto; font-size: 27px; font-style: italic; font-weight: 400 }

.studio > footer {
  grid-area: advice;
  display: flex;
  align-items: center;
  justify-content: center;
  gap: 14px;
  height: 52px;
}

.studio > footer p { font: italic 18px/1.35 var(--font-heading); text-align: center }
