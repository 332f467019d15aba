.rate-card { display: flex; flex-direction: column; gap: 0.4rem }
p { margin: 0 }
ul { margin: 0.3rem 0 auto; padding: 0 }

li {
  --mark: var(--leaf);
  display: grid;
  grid-template-columns: 6.5rem 1fr minmax(3.2rem, auto);
  align-items: center;
  gap: 0.75rem;
  height: 1.9rem;
  margin: 0;
  font-size: 0.9rem;
  print-color-adjust: exact;
}

li.under { --mark: var(--gold) }
.under .number { color: var(--warning); font-weight: 600 }
.who { overflow: hidden; text-overflow: ellipsis; white-space: nowrap }

.track { position: relative; height: 100% }
.stem { position: absolute; top: calc(50% - 1px); left: 0; height: 2px; background: var(--mark) }

.stem :global(svg) {
  position: absolute;
  top: -9px;
  right: -8px;
  z-index: 1;
  width: 16px;
  height: 16px;
  color: var(--mark);
  fill: var(--mark);
}

.floor { position: absolute; inset-block: 0; width: 1px; background: var(--foreground) }

.suggestion {
  display: grid;
  justify-items: start;
  gap: 0.6rem;
  margin-top: 0.6rem;
  padding: 0.8rem;
  border-radius: var(--radius);
  background: var(--warning-soft);
  font-size: 0.9rem;
}
