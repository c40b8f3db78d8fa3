.mistakes, .again { display: grid; grid-template-columns: minmax(0, 1fr); gap: 1rem }
.mistakes :global(:is(tr, th, td)) { background: var(--card) }
.mistakes :global(td::before) { font-family: var(--font-sans) }
h2 { font-size: 1.15rem }

.tally { display: grid; gap: 0.3rem; max-width: 40rem; margin: 0; padding: 0 }
.tally li { display: grid; grid-template-columns: 9.5rem 2rem 1fr; align-items: center; margin: 0 }
.tally i { height: 0.8rem; border-radius: 4px; background: var(--warning-mark) }

.replay { width: 52rem; max-width: calc(100vw - 1rem) }
.again { container-type: inline-size }

.again > header {
  display: flex;
  flex-wrap: wrap;
  align-items: center;
  justify-content: space-between;
  gap: 0.5rem 1rem;
}

@media (forced-colors: active) { .tally i { background: CanvasText } }
