h2 { font: italic 24px/1.2 var(--font-heading) }

.papers { display: grid; gap: 6px }

.paper {
  display: grid;
  grid-template-columns: 2fr 3fr;
  align-items: center;
  gap: 12px;
  padding: 10px 12px;
  border-radius: 10px;
  background: #ffffff0d;
  text-align: start;
  white-space: normal;
}

.paper:hover { background: #ffffff1c }
.paper[aria-pressed=true] { box-shadow: inset 0 0 0 2px var(--primary) }
.paper small { display: block }
