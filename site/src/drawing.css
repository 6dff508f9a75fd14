figure {
  margin: 0 0 1rem;
  overflow: hidden;
  border: 1px solid var(--border);
  border-radius: var(--radius);
  background: radial-gradient(ellipse at 10% 50%, var(--muted), var(--sidebar) 70%);
}

/* The padding keeps the buttons for zooming clear of the last row. */
svg { display: block; box-sizing: content-box; width: 100%; padding-bottom: 2.5rem }

text {
  fill: var(--foreground);
  font-size: 13px;
  text-anchor: middle;
  paint-order: stroke;
  stroke: var(--background);
  stroke-width: 3px;
}

.heading { fill: var(--muted-foreground); font-size: 10px; letter-spacing: 0.1em; text-transform: uppercase }
.horizon { stroke: var(--input); stroke-dasharray: 2 6 }
.lesson { stroke: var(--input) }
.lesson.own { stroke: var(--starlight); stroke-width: 2 }
.glow { fill: var(--starlight); fill-opacity: 0.16 }
.core { fill: var(--starlight) }
.own .glow { stroke: var(--starlight) }
.own text { fill: var(--starlight); font-weight: 600 }
.left .glow { fill: none }
.left .core { fill: var(--sidebar); stroke: var(--muted-foreground); stroke-width: 1.5 }
.left text { fill: var(--muted-foreground); font-style: italic }

figcaption { --gap: 0.4rem 1.25rem; padding: 0.75rem 1rem; border-top: 1px solid var(--border); font-size: 0.85rem }
.key::before { content: ""; display: inline-block; width: 0.7em; height: 0.7em; margin-inline-end: 0.5em; border: 1.5px solid; border-radius: 50% }
.key.here::before { border-color: var(--starlight); background: var(--starlight) }
.own-line { color: var(--starlight) }

/* The drawing shrinks to fit a phone, so its words and lines have to grow. */
@media (width < 40rem) {
  text { font-size: 25px }
  .heading { font-size: 20px }
  .lesson, .horizon { stroke-width: 2 }
  .lesson.own { stroke-width: 4 }
}
