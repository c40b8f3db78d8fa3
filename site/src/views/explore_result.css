.result {
  container-type: inline-size;
  display: grid;
  grid-template-columns: minmax(0, 1fr);
  gap: 1rem;
}

.result h2 { font-size: 1.6rem; letter-spacing: -0.02em }
.rows { display: grid; gap: 0.35rem }

.method {
  display: grid;
  grid-template-columns: repeat(auto-fit, minmax(9rem, 1fr));
  gap: 0.5rem;
  margin: 0;
  padding: 0;
}

.method li {
  display: grid;
  align-content: start;
  margin: 0;
  padding: 0.7rem 0.8rem;
  border-radius: 10px;
  background: var(--muted);
}

.method strong { color: var(--primary-text); font-size: 1.5rem }
