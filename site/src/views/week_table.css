.total td { border-top: 2px solid var(--border); font-weight: 650 }
.total td + td { font-variant-numeric: tabular-nums; text-align: end }
