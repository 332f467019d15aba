p { margin: 0.5rem 0 0 }
details:last-child { border-bottom: 0 }
summary span { font-weight: 400 }

ul { margin: 0 0 0.75rem; padding: 0; columns: 15rem; column-gap: 2.5rem }
li { display: flex; justify-content: space-between; gap: 1rem; margin: 0; break-inside: avoid }
.name { overflow-wrap: anywhere }

@media print {
  .row { display: none }
}
