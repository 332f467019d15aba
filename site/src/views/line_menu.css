.line-name {
  display: flex;
  align-items: center;
  justify-content: start;
  gap: 0.4rem;
  width: 100%;
  min-height: 2rem;
  color: inherit;
  font: inherit;
}

.line-name span {
  max-width: min(15rem, 26vw);
  overflow: hidden;
  text-overflow: ellipsis;
  white-space: nowrap;
}

.more { margin-inline-start: auto; color: var(--muted-foreground); opacity: 0.45 }
.line-name:is(:hover, :focus-visible) .more { opacity: 1 }

@media (width < 40rem), print {
  .more { display: none }
  .line-name span { width: max-content; line-height: 1.15; text-align: start; white-space: normal }
}

@media print {
  .line-name { min-height: 0 }
  .line-name span { width: auto; overflow-wrap: anywhere }
}
