.day-heading, .tab-row {
  display: flex;
  flex-wrap: wrap;
  align-items: end;
  justify-content: space-between;
  gap: 0.75rem 2rem;
}

h1 { margin: 0; font-size: clamp(1.45rem, 4vw, 2rem) }

.tab-row :global([role="tab"]) { font-size: 1rem }

.buttons :global(button:not(.primary)) {
  background: var(--card);
  box-shadow: inset 0 0 0 1px var(--border);
}

.buttons :global(button:not(.primary):hover) { background: var(--secondary) }

@media (width < 40rem) {
  .tab-row > :global(*) { flex: 1 1 100% }
  .tab-row :global([role="tablist"]) { justify-content: space-between; gap: 0.5rem }
  .buttons { gap: 0.35rem }
  .buttons:empty, .buttons :global(svg) { display: none }
  .buttons :global(button) { flex: 1 1 auto; padding-inline: 0.5rem }
}

@media print {
  .buttons { display: none }
}
