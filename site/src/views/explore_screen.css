.explore {
  display: grid;
  grid-template-columns: 20.5rem minmax(0, 1fr);
  align-items: start;
  gap: 1rem;
}

@media (width < 60rem) { .explore { grid-template-columns: minmax(0, 1fr) } }
