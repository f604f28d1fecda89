@import "stet/look";

@palette { color: #e9a35b; gray: warm }

:root {
  --paper: #fbf7ee;
  --radius: 10px;
  --font-heading: "Iowan Old Style", "Palatino Linotype", Palatino, Georgia, "Liberation Serif", serif;
}

.studio {
  display: grid;
  grid-template:
    "top   top    top"  auto
    "tools desk   side" minmax(0, 1fr)
    "tools advice side" auto
    / 80px minmax(0, 1fr) 256px;
  gap: 14px 22px;
  height: 100dvh;
  min-height: 560px;
  padding: 14px 22px;
  background: radial-gradient(ellipse at 45% 40%, #3a342e, #1c1917 85%);
}

/* A notice takes its room from the side panel, so the sheet doesn't move under a stroke. */
.studio:has(> .notices > *) {
  grid-template:
    "top   top    top"     auto
    "tools desk   notices" auto
    "tools desk   side"    minmax(0, 1fr)
    "tools advice side"    auto
    / 80px minmax(0, 1fr) 256px;
}

.notices { grid-area: notices; z-index: 1; display: grid; gap: 6px }
.notices:not(:has(*)) { display: none }
.notices .alert { margin: 0 }

.studio > footer {
  grid-area: advice;
  display: flex;
  align-items: center;
  justify-content: space-between;
  gap: 14px;
  height: 52px;
}

.studio > footer p { margin: 0; font: italic clamp(16px, 1.4vw, 19px)/1.3 var(--font-heading) }

.studio > aside {
  grid-area: side;
  position: relative;
  display: grid;
  grid-template-columns: minmax(0, 1fr);
  align-content: safe center;
  gap: 20px;
  margin: -4px;
  padding: 4px;
  overflow-y: auto;
}

.studio > aside h2 { margin-bottom: 8px; font: italic 20px/1.2 var(--font-heading) }

.tally .data-table { margin-inline: 0 }
.tally table { width: 100%; table-layout: fixed; font-size: 12px }
.tally table :is(th, td) { height: auto; padding: 4px 1px; background: none }
.tally table th:first-child { width: 28% }

@media (width < 1250px) {
  .studio > footer { height: 84px }
}

@media (width < 1000px) and ((height >= 500px) or (orientation: portrait)) {
  /* A scroll bar that came with Wash's controls would move the sheet. */
  :root { overflow-y: scroll }

  .studio {
    grid-template: "top" "desk" "tools" "advice" "side" 1fr / minmax(0, 1fr);
    gap: 10px;
    height: auto;
    min-height: 100dvh;
    padding: 10px 12px 24px;
  }

  .studio:has(> .notices > *) {
    grid-template: "top" "desk" "notices" "tools" "advice" "side" 1fr / minmax(0, 1fr);
  }

  .studio > footer { flex-direction: column; gap: 6px; height: auto; margin-bottom: 12px }
  .studio > footer p { min-height: 2.6em; text-align: center }
  .studio > aside { grid-template-columns: repeat(auto-fit, minmax(230px, 1fr)); align-content: start }
}

@media (width < 520px) {
  .studio > footer p { min-height: 3.9em }
}

/* A phone that's held sideways. Only the side panel scrolls. */
@media (height < 500px) and (orientation: landscape) {
  .studio, .studio:has(> .notices > *) {
    grid-template:
      "top    top    top"     auto
      "tools  desk   notices" auto
      "tools  desk   side"    minmax(0, 1fr)
      "advice advice advice"  auto
      / 124px minmax(0, 1fr) clamp(180px, 26vw, 256px);
    gap: 0 10px;
    min-height: 0;
    padding: 4px 10px;
  }

  .notices { margin-bottom: 8px; gap: 4px }
  .notices .alert { padding: 6px 8px; font-size: 12px; line-height: 1.3 }
  .studio > footer { height: 44px; margin-top: 4px }
  .studio > footer p { max-height: 100%; min-height: 0; overflow-y: auto; font-size: 13px; line-height: 1.1 }
  .studio > aside { gap: 12px; margin-block: 0; padding-block: 0 }
  .studio > aside h2 { font-size: 16px }
}
