.drill {
  display: grid;
  grid-template-columns: minmax(0, 1fr) 20.5rem;
  align-items: start;
  gap: 1rem;
}

aside { display: grid; grid-template-columns: repeat(auto-fit, minmax(17rem, 1fr)); gap: 1rem }

aside :global(.side-panel) { display: grid; align-content: start; gap: 0.7rem; padding: 1.25rem }
aside :global(h2) { margin-bottom: -0.5rem; font-size: 1rem }

@media (width < 60rem) { .drill { grid-template-columns: minmax(0, 1fr) } }
