.payday {
  display: grid;
  grid-template-columns: 12.5rem minmax(0, 1fr);
  align-items: start;
  gap: 0.75rem;
}

.week { --gap: 0.75rem; min-width: 0 }

.weeks ul { display: grid; gap: 0.15rem; margin: 0.5rem -0.6rem -0.4rem; padding: 0 }

.weeks li {
  position: relative;
  display: grid;
  align-content: start;
  margin: 0;
  padding: 0.45rem 0.6rem;
  border-radius: var(--radius);
  font-variant-numeric: tabular-nums;
}

.weeks li:hover { background: var(--secondary) }
.weeks li:has([aria-pressed="true"]) { background: var(--selected) }

/* The date is a button that covers its whole item. */
.weeks button { position: static; font-weight: 600; text-align: start; transform: none }
.weeks button::after { content: ""; position: absolute; inset: 0 }

@media (width < 62rem) {
  .payday { grid-template-columns: minmax(0, 1fr) }
  .weeks ul { display: flex; overflow-x: auto; white-space: nowrap }
}

@media print {
  .payday { display: block }
  .weeks, .buttons { display: none }
}
