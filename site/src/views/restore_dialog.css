li label { flex: 1; align-items: start }

.offered {
  display: grid;
  flex: 1;
  grid-template-columns: 1fr auto minmax(5rem, auto);
  gap: 0.1rem 0.75rem;
  font-variant-numeric: tabular-nums;
}

.offered > span { font-weight: 400; text-align: end }
.offered small { grid-column: 1 / -1; color: var(--warning) }

.of-week { grid-template-columns: auto 1fr; column-gap: 0.4rem }
.of-week b { grid-column: 1 / -1 }
.of-week > span { text-align: start }
