.input { width: auto; background: var(--card) }
input { width: 3.2rem; font-variant-numeric: tabular-nums }
