.bit-row {
  display: grid;
  grid-template-columns: 7rem minmax(0, 1fr);
  align-items: end;
  gap: 0 0.5rem;
}

.label {
  display: grid;
  align-content: center;
  min-height: 1.75rem;
  font-size: 0.85rem;
  line-height: 1.25;
}

.label small { color: var(--muted-foreground); font-size: 0.8rem }
.tone-right .label, .tone-right .label small { color: var(--success) }
.tone-wrong .label, .tone-wrong .label small { color: var(--destructive) }

.octets {
  display: grid;
  grid-template-columns: repeat(4, minmax(0, 1fr));
  gap: clamp(4px, 1.5cqw, 12px);
}

.octet {
  display: grid;
  grid-template-columns: repeat(8, minmax(0, 1fr));
  gap: 1px;
  text-align: center;
}

.decimal {
  grid-column: 1 / -1;
  color: var(--muted-foreground);
  font-size: 0.8rem;
  line-height: 1.3;
}

.octet:has(.marked) .decimal { color: var(--destructive); font-weight: 700 }

.bit, .legend i { background: var(--secondary); border-radius: 3px }
.bit { position: relative; font-size: clamp(0.68rem, 2.2cqw, 0.95rem); line-height: 1.75rem }
.bit.network, .legend .network { background: var(--network); color: var(--network-ink) }

.bit.marked, .legend .marked {
  background: var(--destructive-fill);
  color: var(--destructive-foreground);
  font-weight: 700;
}

.cut::after {
  content: "";
  position: absolute;
  z-index: 1;
  inset: -1px -2px -3px auto;
  width: 3px;
  border-radius: 2px;
  background: var(--warning-mark);
}

.legend {
  display: flex;
  flex-wrap: wrap;
  justify-content: end;
  gap: 0 1rem;
  margin-top: 0.3rem;
  color: var(--muted-foreground);
  font-size: 0.78rem;
}

.legend i {
  display: inline-block;
  width: 0.7rem;
  height: 0.7rem;
  margin-right: 0.35rem;
  vertical-align: -1px;
}

@container (width < 36rem) {
  .bit-row { grid-template-columns: minmax(0, 1fr) }
  .label { display: flex; align-items: baseline; gap: 0.5rem; min-height: 0; margin-top: 0.3rem }
}

/* In high contrast, a network bit stands on a bar, a host bit on dots, and a marked one is filled. */

@media (forced-colors: active) {
  .bit, .legend i {
    forced-color-adjust: none;
    border-bottom: 2px dotted CanvasText;
    border-radius: 0;
    background: Canvas;
    color: CanvasText;
  }

  .bit.network, .legend .network {
    border-top: 1px solid CanvasText;
    border-bottom: 4px solid CanvasText;
    background: Canvas;
    color: CanvasText;
  }

  .bit:not(.network) { padding-block: 1px 2px }
  .bit.marked, .legend .marked { background: CanvasText; color: Canvas }
  .legend .marked { border-top: 1px solid CanvasText; border-bottom: 4px solid CanvasText }
  .cut::after { inset-block: -5px -8px; width: 2px; background: Highlight; box-shadow: 0 0 0 1px Canvas }
}
