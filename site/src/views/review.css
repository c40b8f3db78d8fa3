.review {
  container-type: inline-size;
  display: grid;
  grid-template-columns: minmax(0, 1fr);
  gap: 0.9rem;
  animation: arrive 0.2s;
}

.verdict {
  --tone: var(--success);
  display: flex;
  align-items: center;
  gap: 0.7rem 0.9rem;
  padding: 0.8rem 1rem;
  border-radius: 12px;
  background: var(--success-soft);
}

.verdict.missed { --tone: var(--destructive); background: var(--destructive-soft) }
.verdict > :global(svg) { flex: none; width: 1.75rem; height: 1.75rem; color: var(--tone) }
.verdict div { flex: 1 }
.verdict h3 { color: var(--tone); font-size: 1.1rem }
.verdict p { margin-top: 0.15rem; font-size: 0.95rem }

.reading { margin-bottom: -0.7rem; color: var(--muted-foreground) }
.reason { font-weight: 600 }
.rows { display: grid; gap: 0.35rem }

.device-view {
  display: grid;
  grid-template-columns: minmax(0, 1fr);
  gap: 0.35rem;
  padding-block: 0.8rem 0.5rem;
  border-top: 1px solid var(--border);
}

.device-view h4 { margin: 0; font-size: 1rem }

@container (width < 30rem) {
  .verdict.missed { flex-direction: column; align-items: stretch }
  .verdict.missed > :global(svg) { display: none }
}
