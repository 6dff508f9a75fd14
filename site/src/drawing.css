figure {
  margin: 0 0 1rem;
  overflow: hidden;
  border: 1px solid var(--border);
  border-radius: var(--radius);
  background: radial-gradient(ellipse at 10% 50%, var(--muted), var(--sidebar) 70%);
}

/* The padding keeps the buttons for zooming clear of the last row. */
svg { display: block; box-sizing: content-box; width: 100%; padding-bottom: 2.5rem }

/* A line as high as label_height centers the label in its box. */
foreignObject { font-size: 13px; line-height: 36px; text-align: center }

.label {
  display: inline-block;
  max-width: 100%;
  padding-inline: 3px;  /* An italic letter leans out of its place. */
  overflow-x: clip;
  line-height: 1.2;
  white-space: nowrap;
  text-overflow: ellipsis;
  text-shadow: 0 0 2px var(--background), 0 0 2px var(--background), 0 0 2px var(--background);
}

.heading {
  fill: var(--muted-foreground);
  font-size: 10px;
  letter-spacing: 0.1em;
  text-anchor: middle;
  text-transform: uppercase;
}

.horizon { stroke: var(--input); stroke-dasharray: 2 6 }
.lesson { stroke: var(--input) }
.lesson.own { stroke: var(--starlight); stroke-width: 2 }
.glow { fill: var(--starlight); fill-opacity: 0.16 }
.core { fill: var(--starlight) }
.own .glow { stroke: var(--starlight) }
.own .label { color: var(--starlight); font-weight: 600 }
.left .glow { fill: none }
.left .core { fill: var(--sidebar); stroke: var(--muted-foreground); stroke-width: 1.5 }
.left .label { color: var(--muted-foreground); font-style: italic }

figcaption { --gap: 0.4rem 1.25rem; padding: 0.75rem 1rem; border-top: 1px solid var(--border); font-size: 0.85rem }
.key::before { content: ""; display: inline-block; width: 0.7em; height: 0.7em; margin-inline-end: 0.5em; border: 1.5px solid; border-radius: 50% }
.key.here::before { border-color: var(--starlight); background: var(--starlight) }
.own-line { color: var(--starlight) }

/* The drawing shrinks to fit a phone, so its words and lines have to grow. */
@media (width < 40rem) {
  foreignObject { font-size: 25px }
  .heading { font-size: 20px }
  .lesson, .horizon { stroke-width: 2 }
  .lesson.own { stroke-width: 4 }
}
