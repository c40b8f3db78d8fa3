.field { display: grid; gap: 0.5rem; max-width: none }
.field label { font-size: 1rem; font-weight: 600 }
.entry { display: flex; gap: 0.6rem }
.entry input { width: 18rem; min-width: 0; height: 3.1rem; font-size: 1.35rem }
.entry input.short { width: 7rem }
.entry button { height: 3.1rem; padding-inline: 1.5rem; font-size: 1rem }

/* Amber and not red, since a typing mistake isn't a miss. */

.entry input[aria-invalid="true"] {
  border-color: var(--warning-mark);
  outline-color: var(--warning-mark);
}

#retype { color: var(--warning) }

.choices { display: grid; gap: 0.5rem; outline: none }
.pair { grid-template-columns: repeat(auto-fit, minmax(14rem, 1fr)); gap: 0.6rem 2rem }

.choice {
  justify-content: start;
  gap: 0.8rem;
  height: auto;
  min-height: 3.1rem;
  padding-inline: 1rem;
  border: 1.5px solid var(--ring);
  background: var(--card);
  font-size: 1.05rem;
  font-weight: 600;
}

.choice:hover { background: var(--selected) }
.choice small { margin-left: auto; color: var(--muted-foreground); font-weight: 400 }

@container (width < 24rem) { .choice small { display: none } }
