.controls { display: grid; gap: 1rem; padding: 1.25rem }
.controls h2 { font-size: 1rem }
.controls input.mono { height: 2.75rem; font-size: 1.15rem }
.controls input { width: 100% }
.edges { display: flex; gap: 0.25rem; margin-top: -0.5rem }
.edges button { flex: auto; padding-inline: 0.3rem; font-size: 0.8rem }
