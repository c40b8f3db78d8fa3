.question {
  container-type: inline-size;
  display: grid;
  grid-template-columns: minmax(0, 1fr);
  gap: 1.1rem;
}

.question > header {
  display: flex;
  flex-wrap: wrap;
  align-items: center;
  align-content: start;
  justify-content: end;
  gap: 0.25rem 0.6rem;

  /* This leaves room for the cost of a look, so that the question doesn't jump when that goes. */
  min-height: 3rem;
}

.question > header .eyebrow { margin-right: auto }

h2 { margin-top: -0.7rem; font-size: clamp(1.25rem, 3.6cqw, 1.7rem); letter-spacing: -0.02em }
.local { margin-top: -0.9rem }
.guide { justify-self: start; margin: -0.2rem 0 -0.5rem -0.6rem; color: var(--muted-foreground) }
.next { height: 2.75rem; padding-inline: 1.3rem; font-size: 1rem }

.coming-up {
  padding: 0.6rem 1rem;
  border-radius: 10px;
  background: var(--warning-soft);
  font-size: 0.9rem;
}

.whole { display: grid; margin-bottom: -0.4rem; font-weight: 600 }
