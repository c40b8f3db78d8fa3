.progress { display: grid; grid-template-columns: minmax(0, 1fr); gap: 1rem }

.progress > footer {
  display: flex;
  align-items: center;
  justify-content: space-between;
  gap: 1rem;
  padding-left: 0.25rem;
}

.totals {
  display: grid;
  grid-template-columns: repeat(auto-fit, minmax(9.5rem, 1fr));
  gap: 1rem;
  margin: 0;
}

.totals .panel { display: block; padding: 1.25rem }
.totals dd { margin: 0 }
.figure { color: var(--primary-text); font-size: 2rem; font-weight: 700; letter-spacing: -0.02em }
