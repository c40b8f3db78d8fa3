.segmented { display: flex; width: 100% }
.segmented button { flex: 1; padding-inline: 0 }

.tiles { display: grid; grid-template-columns: repeat(8, minmax(0, 1fr)); gap: 3px }

.tile {
  display: grid;
  place-content: center;
  justify-items: center;
  gap: 2px;
  min-width: 0;
  height: 2.4rem;
  padding: 0;
  border: 1px solid transparent;
  border-radius: 6px;
  background: var(--secondary);
  font-size: 0.85rem;
  font-weight: 600;
  line-height: 1.1;
  transition: background 0.4s;
}

.tile:hover { border-color: var(--ring) }
.tile[aria-pressed="true"] { border: 2px solid var(--foreground) }

.unasked.is-untried {
  background: none;
  box-shadow: inset 0 0 0 1px var(--border);
  color: var(--muted-foreground);
  font-weight: 400;
}

.is-weak { background: light-dark(#ffe2a8, #523a10); color: light-dark(#6b4400, #ffd98f) }
.is-learning { background: var(--network); color: var(--network-ink) }
.is-solid { background: var(--primary); color: var(--primary-foreground) }

.dots { display: flex; gap: 2px }
.dots b { width: 5px; height: 5px; border: 1px solid; border-radius: 50% }
.dots .settled { background: currentColor }

.closing { width: 0.7rem; height: 0.7rem; fill: currentColor }

.key {
  display: flex;
  flex-wrap: wrap;
  gap: 0.2rem 1rem;
  color: var(--muted-foreground);
  font-size: 0.78rem;
}

.key .closing { display: inline-block; margin-right: 0.35rem; vertical-align: -1px }

.key i {
  display: inline-block;
  width: 0.7rem;
  height: 0.7rem;
  margin-right: 0.35rem;
  border-radius: 3px;
  vertical-align: -1px;
}

/* In high contrast, weak is dashed, learning stands on a bar, and solid is filled. */

@media (forced-colors: active) {
  .tiles .tile, .key i {
    forced-color-adjust: none;
    border: 1px solid CanvasText;
    outline-color: CanvasText;
    background: Canvas;
    color: CanvasText;
  }

  .tiles .unasked.is-untried { border-color: Canvas; box-shadow: none }
  .tiles .is-weak, .key .is-weak { border: 2px dashed CanvasText }
  .tiles .is-learning, .key .is-learning { border-bottom-width: 5px }
  .tiles .is-solid, .key .is-solid { background: CanvasText; color: Canvas }
  .tiles .tile[aria-pressed="true"] { box-shadow: 0 0 0 1px Canvas, 0 0 0 4px Highlight; z-index: 1 }
  .key i { width: 0.9rem; height: 0.9rem }
}
