.page { max-width: 74rem; margin-inline: auto; padding: 0 clamp(0.5rem, 2.5vw, 1.5rem) 2rem }

.top {
  display: flex;
  flex-wrap: wrap;
  align-items: center;
  justify-content: space-between;
  gap: 0.5rem 2rem;
  padding: 1rem 0.25rem;
}

h1 { display: flex; align-items: center; gap: 0.65rem; font-size: 1.25rem; letter-spacing: -0.02em }
h1 img { width: 2rem }
main { padding: 0 }
main :global([role="tabpanel"]) { margin: 0; padding: 0 }
.alert { margin-bottom: 1rem }
