.pieces {
  display: grid;
  grid-template-columns: minmax(0, 1fr);
  gap: 0.4rem;
  margin: 0;
  padding: 0;
  list-style: none;
}

.pieces li { margin: 0; border-radius: 10px; animation: arrive 0.2s }

.open { display: grid; gap: 0.4rem; padding: 1rem; background: var(--warning-soft) }
.open .eyebrow { color: var(--warning) }

.answered { display: grid; gap: 0.6rem; padding: 0.5rem 1rem; border: 1px solid var(--border) }
.line { display: flex; align-items: center; gap: 0.6rem }
.line span { flex: 1; color: var(--muted-foreground); font-size: 0.92rem }
.line :global(svg) { flex: none; color: var(--success) }
.missed .line :global(svg), .line del { color: var(--destructive) }

.table { display: flex; flex-wrap: wrap; gap: 0.4rem; margin: 0; padding: 0; list-style: none }
.table li { padding: 0.3rem 0.7rem; background: var(--card) }

.working { font-size: 0.95rem }

.octet-pair {
  display: grid;
  grid-template-columns: 4rem minmax(0, 11rem);
  align-items: end;
  gap: 0.3rem;
  margin: -0.3rem 0 0.4rem;
}

.octet-pair strong { font-size: 0.85rem; line-height: 1.75rem }
