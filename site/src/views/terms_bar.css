.terms { display: flex; flex-wrap: wrap; gap: 0.5rem }
.term { display: grid; gap: 0.15rem }
label { color: var(--muted-foreground); font-size: 0.8rem }
.input { background: var(--card); white-space: nowrap }
input { width: 4.1rem; font-variant-numeric: tabular-nums }
input.short { width: 2.4rem }
#standby { width: 3.4rem }
[for="floor"], #floor { color: var(--foreground); font-weight: 650 }

@media (width < 40rem) {
  .terms { display: grid; grid-template-columns: 1fr 1fr; width: 100% }
  .term:has(#sparse_bonus) { grid-area: 1 / 2 }
}
