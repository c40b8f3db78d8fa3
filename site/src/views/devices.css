.scene { display: flex; align-items: center }

.plate {
  display: flex;
  flex: 1;
  align-items: center;
  gap: 0.8rem;
  padding: 0.9rem 1rem;
  background: var(--muted);
  border: 1px solid var(--border);
  border-radius: 12px;
}

.plate small { display: block; color: var(--muted-foreground) }
.plate strong { font-size: 1.25rem; letter-spacing: -0.02em; white-space: nowrap }
.length { color: var(--primary-text) }
.mask { color: var(--muted-foreground); font-size: 0.85rem; white-space: nowrap }
.mask .length { font-size: 1.05rem; font-weight: 700; letter-spacing: -0.02em }

.picture {
  display: grid;
  flex: none;
  place-items: center;
  width: 2.75rem;
  height: 2.75rem;
  border-radius: 10px;
  background: var(--network);
  color: var(--network-ink);
}

.picture :global(svg) { width: 1.5rem; height: 1.5rem }
.cable { flex: 0 0 2rem; border-top: 2px dashed var(--input) }

@container (width < 42rem) {
  .scene { flex-direction: column; align-items: stretch }

  .cable {
    flex-basis: 0.9rem;
    margin-left: 2.4rem;
    border-top: 0;
    border-left: 2px dashed var(--input);
  }
}
