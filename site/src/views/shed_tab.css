.shed-block { --gap: 0.7rem; display: flex; flex-direction: column }
p { margin: 0 }

.counts { color: var(--muted-foreground) }
.counts b { color: var(--foreground); font: 600 1.7rem var(--font-heading) }
.counts b + b { margin-inline-start: 1rem }
.advice { font-size: 0.9rem }

/* Each bin is a slatted crate with a heap of fruit on top. */
.bins {
  display: flex;
  flex-wrap: wrap;
  gap: 0.6rem 0.25rem;
  padding-top: 0.35rem;
  print-color-adjust: exact;
}

.bins i {
  position: relative;
  width: 1.5rem;
  height: 1rem;
  border-radius: 2px;
  background: repeating-linear-gradient(#c89a5e 0 4px, #96693a 4px 6px);
}

.bins i:not(.unreceived)::before {
  content: "";
  position: absolute;
  inset: -6px 0 100%;
  background: radial-gradient(circle at 50% 4px, #d63c30 3.6px, transparent 4.2px) 0 0 / 33.3% 100%;
}

.bins .unreceived { border: 1.5px dashed var(--input); background: none }
.bins .lost { border-color: var(--destructive); background: var(--destructive-soft) }
.bins .untallied { border: 1.5px dashed var(--warning); background: var(--gold) }

.receipts { margin: auto 0 0; padding: 0; outline: 0 }

.receipts li {
  display: flex;
  align-items: center;
  gap: 0.5rem;
  margin: 0;
  padding: 0.2rem 0;
  border-top: 1px solid var(--border);
}

.receipts .end { margin-inline-start: auto; white-space: nowrap }

.new-receipt { display: grid; grid-template-columns: minmax(0, 3fr) minmax(0, 2fr) auto; gap: 0.4rem }
.new-receipt p { grid-column: 1 / -1; font-size: 0.9rem }

@media print {
  .new-receipt, .receipts button { display: none }
}
