.explore {
  display: grid;
  grid-template-columns: 20.5rem minmax(0, 1fr);
  align-items: start;
  gap: 1rem;
}

.controls { display: grid; gap: 1rem; padding: 1.25rem }
.controls h2 { font-size: 1rem }
.controls input.mono { height: 2.75rem; font-size: 1.15rem }
.controls input { width: 100% }
.edges { display: flex; gap: 0.25rem; margin-top: -0.5rem }
.edges button { flex: auto; padding-inline: 0.3rem; font-size: 0.8rem }

.bench {
  container-type: inline-size;
  display: grid;
  grid-template-columns: minmax(0, 1fr);
  gap: 1rem;
}

.bench h2 { font-size: 1.6rem; letter-spacing: -0.02em }
.rows { display: grid; gap: 0.35rem }

.method {
  display: grid;
  grid-template-columns: repeat(auto-fit, minmax(9rem, 1fr));
  gap: 0.5rem;
  margin: 0;
  padding: 0;
}

.method li {
  display: grid;
  align-content: start;
  margin: 0;
  padding: 0.7rem 0.8rem;
  border-radius: 10px;
  background: var(--muted);
}

.method strong { color: var(--primary-text); font-size: 1.5rem }

@media (width < 60rem) { .explore { grid-template-columns: minmax(0, 1fr) } }
