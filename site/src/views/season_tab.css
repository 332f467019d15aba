.period { align-items: center }
.period label { display: flex; align-items: center; gap: 0.4rem }
.period input { width: auto; background: var(--card) }
.period .lead { align-self: center; margin-inline: 0.75rem }
.period button { background: var(--card); box-shadow: inset 0 0 0 1px var(--border) }

.season {
  display: grid;
  grid-template-columns: minmax(0, 3fr) minmax(0, 2fr);
  align-items: start;
  gap: 0.75rem;
}

/* Headings and names wrap, so that standby doesn't push the pay out of sight. */
@media (width < 78rem) {
  .by-picker :global(:is(th, th button, th button *, td:first-child)) { white-space: normal }
  .by-picker :global(th + th button) { height: auto; text-align: end }
}

.days {
  display: grid;
  grid-template-columns: auto 1fr auto auto;
  gap: 0.55rem 0.75rem;
  margin: 0.75rem 0 0;
  padding: 0;
}

.days li {
  display: grid;
  grid-column: 1 / -1;
  grid-template-columns: subgrid;
  align-items: center;
  margin: 0;
  font-variant-numeric: tabular-nums;
  text-align: end;
}

.days button { justify-self: start }

.bar { display: flex; height: 0.85rem; print-color-adjust: exact }
.earned { border-radius: 3px 0 0 3px; background: var(--leaf) }
.standby { background: var(--frost) }
.top-up { background: var(--gold) }

.swatch {
  display: inline-block;
  width: 0.7rem;
  height: 0.7rem;
  margin-inline: 0.5rem 0.35rem;
  border-radius: 3px;
}

@media (width < 62rem) {
  .season { grid-template-columns: minmax(0, 1fr) }
}
