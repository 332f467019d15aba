table { width: 100%; margin: 0.5rem 0 0; font-variant-numeric: tabular-nums }
th, td { height: auto; padding: 0.15rem 0 }
:is(th, td):not(:first-child) { padding-inline-start: 0.5rem; text-align: end }
