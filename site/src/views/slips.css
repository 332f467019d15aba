.slips { width: min(34rem, 100vw - 1.5rem) }

.slip {
  margin-top: 1rem;
  padding-top: 1rem;
  border-top: 1px dashed var(--input);
  break-inside: avoid;
}

header {
  display: flex;
  flex-wrap: wrap;
  align-items: baseline;
  justify-content: space-between;
  gap: 0 1rem;
}

h2 { margin: 0; font: 600 1.35rem var(--font-heading); overflow-wrap: anywhere }
header p { margin: 0 }

dl { display: grid; grid-template-columns: 1fr; gap: 0.5rem; margin: 0.75rem 0 0 }
dl div { display: flex; justify-content: space-between; gap: 1.5rem }
dt { color: var(--foreground); font-size: inherit }
dt small { display: block; color: var(--muted-foreground); font-weight: 400 }
dd { margin: 0; font-variant-numeric: tabular-nums; white-space: nowrap }

dl div:last-child {
  padding-top: 0.5rem;
  border-top: 1px solid var(--border);
  font-size: 1.1rem;
  font-weight: 650;
}

@media print {
  .slips { width: auto }
  .actions { display: none }
}
