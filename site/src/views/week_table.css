.total td { border-top: 2px solid var(--border); font-weight: 650 }
.total td + td { font-variant-numeric: tabular-nums; text-align: end }

/* Headings and names wrap, so that the last columns stay in sight. */
.week-table :global(:is(th, th button, th button *, td:first-child)) { white-space: normal }
.week-table :global(th + th button) { height: auto; text-align: end }

@media print {
  .week-table :global(th svg) { display: none }
  .week-table :global(:is(th, td)) { padding-inline: 0.2rem; font-size: 0.7rem }
}
