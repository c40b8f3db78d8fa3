.welcome { container-type: inline-size; display: grid; gap: 0.6rem; margin-top: 1rem }
.welcome h2 { margin-bottom: -0.4rem; font-size: 1.05rem }
.rows { display: grid; gap: 0.35rem }
