.scroller {
  overflow: auto;
  border: 1px solid var(--border);
  border-radius: var(--radius);
  background: var(--card);

  /* A cell that gets the focus mustn't be left under the headings or the names. */
  scroll-padding: 6.5rem 0 2.2rem 19rem;
}

@media screen {
  .scroller { max-height: calc(100dvh - 2rem) }
}

table {
  --rule: color-mix(in srgb, var(--input) 45%, var(--card));
  width: 100%;
  border-collapse: separate;
  border-spacing: 0;
  font-variant-numeric: tabular-nums;
}

th, td {
  height: 2.15rem;
  padding: 0 0.7rem;
  border: 0;
  border-bottom: 1px solid var(--border);
  background: var(--card);
  text-align: end;
  vertical-align: middle;
  white-space: nowrap;
}

thead { position: sticky; top: 0; z-index: 2 }
thead th { color: var(--foreground) }
thead tr:first-child th:not(.name) { border-bottom: 0; text-align: center }
.units th { height: 1.6rem; color: var(--muted-foreground); font-size: 0.75rem; font-weight: 500 }

.block { padding-block: 0.5rem 0.1rem; vertical-align: top }

.block button {
  display: flex;
  align-items: center;
  gap: 0.35rem;
  margin-inline: auto;
  font: 600 1.05rem var(--font-heading);
}

.block button:hover { color: var(--primary-text) }
.block button :global(svg) { width: 0.75rem; height: 0.75rem; color: var(--muted-foreground) }
.block small { color: var(--muted-foreground); font-weight: 400 }

.name {
  position: sticky;
  left: 0;
  z-index: 1;
  border-inline-end: 1px solid var(--rule);
  color: var(--foreground);
  font-size: inherit;
  font-weight: 500;
  text-align: start;
}

tbody td:not(.day) {
  border-inline-start: 1px solid color-mix(in srgb, var(--border) 55%, transparent);
}

.tally .edge { border-inline-start: 1px solid var(--rule) }
.tally .name + .edge, .tally .units .edge:first-child { border-inline-start: 0 }
.day { background: color-mix(in srgb, var(--paper) 65%, var(--card)) }
.pay { font-weight: 650 }
.top-up { color: var(--warning); font-weight: 600 }
.note { font-size: 0.8rem; font-style: italic; text-align: center }

/* What the page works out is paler than what was typed. */
tbody td:not(.typed, .day), .note { color: var(--muted-foreground) }
tbody td:not(.typed, .day) { background: var(--muted); font-size: 0.85em }
.typed { width: 5rem; min-width: 4.25rem; padding: 0 }
.missing { background: var(--warning-soft); box-shadow: inset 0 -2px var(--gold) }

[data-role="team"] .name { color: var(--success) }
[data-role="member"] .name { padding-inline-start: 2.1rem }
:is([data-role="team"], [data-role="member"]) .name { box-shadow: inset 3px 0 var(--leaf) }
tbody tr:focus-within .name { background: var(--secondary) }

.totals > *, .totals .name { border-top: 1px solid var(--input); font-weight: 650 }

.checks div {
  display: flex;
  flex-wrap: wrap;
  justify-content: center;
  gap: 0.25rem;
  padding-block: 0.4rem;
}

tfoot tr:last-child > * { border-bottom: 0 }

@media (width < 40rem) {
  .scroller { scroll-padding-left: 8.5rem }
  [data-role="member"] .name { padding-inline-start: 1.2rem }
}

.paper { display: none }

@media print {
  .screen-only { display: none }
  .paper { display: block; font-size: 9.5pt }
  .paper table { margin-bottom: 1rem; border: 1px solid var(--rule); font-size: inherit }
  .paper tr { break-inside: avoid }
  .paper :is(thead, .name) { position: static }

  /* A footer would be repeated on each sheet, and read as that sheet's total. */
  .paper tfoot { display: table-row-group }

  /* Names wrap so that the figures needn't. */
  .paper :is(th, td) { height: 1.5rem; min-width: 0; padding-inline: 0.3rem }
  .paper .name { width: 22%; padding-inline-start: 0.5rem }
  .paper tbody td:not(.day) { width: auto; font-size: inherit }
  .paper [data-role="member"] .name { padding-inline-start: 1.2rem }
  .paper .block { white-space: normal; overflow-wrap: anywhere }
  .paper .block b { display: block; min-width: 5rem; font: 600 1.1em var(--font-heading) }
  .paper .checks div > :global(*) { max-width: 100%; text-align: center; white-space: normal }
}
