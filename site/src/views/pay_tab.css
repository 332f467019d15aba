.sum {
  display: flex;
  flex-wrap: wrap;
  align-items: center;
  gap: 0.3rem 0.5rem;
  margin: 0 0 0.75rem;
}

.sum i {
  display: inline-block;
  width: 0.75rem;
  height: 0.75rem;
  margin-inline: 0.25rem 0.35rem;
  border-radius: 3px;
  vertical-align: -1px;
}

.sum .floor { width: 2px; height: 1rem; vertical-align: -3px }

.piece { background: var(--leaf) }
.breaks { background: var(--leaf-light) }
.standby { background: var(--frost) }
.top-up { background: var(--gold) }
.floor { background: var(--foreground) }

.pay-table :global(td.chart) { width: 36% }

/* Headings and names wrap, so that there's room for standby. */
@media print, (width < 62rem) {
  .pay-table :global(:is(th, th button, th button *, td:first-child)) { white-space: normal }
  .pay-table :global(th + th button) { height: auto; text-align: end }
}

.hourly {
  display: flex;
  align-items: center;
  gap: 0.5rem;
  min-width: 8rem;
  padding-inline-start: 1rem;
}

.hourly span { min-width: 3.5rem }
.track { position: relative; flex: 1 }

.bar {
  display: flex;
  height: 0.85rem;
  overflow: hidden;
  border-radius: 3px;
  print-color-adjust: exact;
}

.track .floor { position: absolute; inset-block: -0.45rem; width: 2px }

@media (width < 40rem) {
  .pay-table :global(td.chart) { width: auto }
  .hourly { flex: 1; min-width: 9rem; padding: 0 }
}

@media print {
  .pay-table :global(th svg) { display: none }
  .pay-table :global(td.chart) { width: 20% }
}
