#cost { flex-basis: 100%; font-size: 0.8rem; text-align: end }
