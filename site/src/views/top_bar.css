header {
  display: flex;
  align-items: center;
  gap: 0.25rem;
  min-height: 3.25rem;
  padding: 0.4rem var(--page-margin);
  background: var(--orchard);
  color: var(--on-orchard);
}

header > :global(button.ghost) { color: inherit }
header > :global(button.ghost:is(:hover, [aria-expanded="true"])) { background: #ffffff24 }
header > :global(button:focus-visible) { outline-color: var(--on-orchard) }

.title {
  display: flex;
  align-items: center;
  gap: 0.5rem;
  margin-inline-end: auto;
  font: 600 1.25rem var(--font-heading);
  white-space: nowrap;
}

.title :global(svg) { width: 1.6rem; height: 1.6rem; fill: #e5483c; stroke-width: 1.5 }

@media (width < 40rem) {
  header { gap: 0 }
  header > :global(button) { padding-inline: 0.5rem }
  .title { min-width: 0; gap: 0.35rem; font-size: 1rem; line-height: 1; white-space: normal }
}

@media print {
  header { display: none }
}
