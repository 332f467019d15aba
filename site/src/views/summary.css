.summary {
  display: grid;
  grid-template-columns: repeat(4, minmax(0, 1fr));
  gap: 0.75rem;
  margin: 0;
  padding: 0;
}

li {
  position: relative;
  display: flex;
  align-items: center;
  gap: 0.8rem;
  margin: 0;
  padding: 0.65rem 0.9rem;
  border: 1px solid var(--border);
  border-radius: var(--radius);
  background: var(--card);
}

/* The label is a button that covers its whole card. */
button { position: static; color: var(--muted-foreground); font: inherit; transform: none }
button::after { content: ""; position: absolute; inset: 0 }
li:hover { border-color: var(--input) }

li div { min-width: 0; overflow-wrap: anywhere }
p { margin: 0; font-size: 0.85rem; line-height: 1.3 }
.figure { color: var(--tone, inherit); font: 600 1.6rem / 1.15 var(--font-heading) }

/* A card keeps its height, so that the grid doesn't move while it's being typed in. */
.detail { overflow: hidden; text-overflow: ellipsis; white-space: nowrap }

.emblem {
  display: grid;
  flex: none;
  place-items: center;
  width: 2.75rem;
  height: 2.75rem;
  border-radius: 50%;
  background: var(--wash, var(--selected));
  color: var(--tone, var(--leaf));
}

.emblem :global(svg) { width: 1.4rem; height: 1.4rem }

[data-tone="good"] { --tone: var(--success); --wash: var(--success-soft) }
[data-tone="caution"] { --tone: var(--warning); --wash: var(--warning-soft) }
[data-tone="bad"] { --tone: var(--destructive); --wash: var(--destructive-soft) }

@media (width < 75rem) {
  .emblem { display: none }

  .detail {
    display: -webkit-box;
    height: 2lh;
    white-space: normal;
    -webkit-box-orient: vertical;
    -webkit-line-clamp: 2;
  }
}

@media (width < 40rem) {
  .summary { grid-template-columns: repeat(2, minmax(0, 1fr)); gap: 0.5rem }
  li { align-items: start }
  .figure { font-size: 1.35rem }
}
