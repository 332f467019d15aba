.line-name { display: flex; align-items: center; gap: 0.4rem; width: 100%; min-height: 2rem; color: inherit; font: inherit }
.line-name span { max-width: min(15rem, 27vw); overflow: hidden; text-overflow: ellipsis }
.more { margin-inline-start: auto; color: var(--muted-foreground); opacity: 0.45 }
.line-name:is(:hover, :focus-visible) .more { opacity: 1 }
