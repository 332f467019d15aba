.sample {
  display: flex;
  flex-wrap: wrap;
  align-items: center;
  gap: 0.5rem 0.7rem;
  padding: 0.4rem 0.4rem 0.4rem 0.9rem;
  border-radius: var(--radius);
  background: color-mix(in srgb, var(--leaf) 16%, var(--paper));
}

.sample > :global(svg) { color: var(--leaf) }
.sample p { flex: 1 1 15rem; margin: 0 }

@media (width < 40rem) {
  .sample { padding: 0.7rem }
  .sample button { width: 100% }
}
