@import "stet/look";

@palette { color: #0b7a75 }

:root {
  --radius: 10px;
  --font-size: 16px;
  --mono: ui-monospace, "SF Mono", Menlo, Consolas, "DejaVu Sans Mono", monospace;

  /* Network bits have this color wherever they're drawn. */
  --network: light-dark(#d3efec, #12433f);
  --network-ink: light-dark(#07524e, #9be5dd);
}

html, body { background: light-dark(#f1f5f4, #0f1413) }

h1, h2, h3, p { margin: 0 }

/* Scrolling stops on a whole pixel, which could otherwise cut off a fraction of these. */
#question, #controls { scroll-margin-block: 1px }

.mono { font-family: var(--mono) }

.panel {
  background: var(--card);
  border: 1px solid var(--border);
  border-radius: 16px;
  padding: clamp(0.85rem, 3vw, 1.75rem);
  min-width: 0;
}

.hint { color: var(--muted-foreground); font-size: 0.85rem; line-height: 1.4 }

.eyebrow {
  color: var(--muted-foreground);
  font-size: 0.75rem;
  font-weight: 700;
  letter-spacing: 0.07em;
  text-transform: uppercase;
}

@keyframes arrive { from { opacity: 0; translate: 0 6px } }

@media (prefers-reduced-motion: reduce) {
  * { animation: none !important; transition: none !important }
}
