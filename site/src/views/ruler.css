.ruler { margin: 0 }
.track { position: relative; height: 2.4rem }
.lane { position: relative; height: 2.1rem }

.block {
  position: absolute;
  inset-block: 0;
  display: flex;
  flex-wrap: wrap;
  align-content: center;
  gap: 0 0.4rem;
  padding-inline: clamp(0.15rem, 1cqw, 0.5rem);
  border-radius: 4px;
  background: var(--secondary);
  color: var(--muted-foreground);
  font-size: clamp(0.65rem, 1.9cqw, 0.85rem);
  line-height: 1.25;
}

.block span:last-child { margin-left: auto }
.block.own { background: var(--network); color: var(--network-ink); font-weight: 700 }

.imagined {
  position: absolute;
  inset-block: -4px;
  border: 2px dashed var(--destructive);
  border-radius: 6px;
}

.pin, .stem { position: absolute; background: var(--foreground) }
.wrong { background: var(--destructive) }
.stem { z-index: 1; width: 2px; height: 1.5rem; margin-left: -1px }
.above .stem { bottom: -0.4rem }
.below .stem { top: -0.4rem }

.pin {
  z-index: 2;
  padding: 0 0.5rem;
  border-radius: 4px;
  color: var(--background);
  font-size: 0.8rem;
  font-weight: 600;
  line-height: 1.4rem;
  white-space: nowrap;
}

.below .pin { bottom: 0 }
.beyond { right: 0 }

figcaption {
  display: flex;
  flex-wrap: wrap;
  justify-content: space-between;
  gap: 0 1rem;
  margin-top: 0.5rem;
  color: var(--muted-foreground);
  font-size: 0.78rem;
}

@media (forced-colors: active) {
  .block { border: 1px solid CanvasText }
  .block.own { border-width: 3px }
  .imagined { inset-block: -6px; border-color: Highlight }
  .pin, .stem { forced-color-adjust: none; background: CanvasText; color: Canvas }
  .stem { box-shadow: 0 0 0 1px Canvas }
}
