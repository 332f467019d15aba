@import "stet/look";

@palette { color: #2f6b3a; gray: warm }

:root {
  --background: var(--card);
  --radius: 10px;
  --font-heading: "Iowan Old Style", "Palatino Linotype", Palatino, Georgia, "Liberation Serif", serif;
  --paper: light-dark(#faf6ee, #100e0d);
  --orchard: #23402c;
  --on-orchard: #f7f2e4;
  --leaf: light-dark(#3f7d45, #79b87e);
  --leaf-light: light-dark(#a9cf8f, #44693f);
  --gold: light-dark(#e09a1a, #eeb343);
  --frost: light-dark(#6b9cc4, #7fb0d8);
  --page-margin: max(1rem, (100vw - 76rem) / 2);
}

:root, body { background: var(--paper) }

main {
  display: grid;
  grid-template-columns: minmax(0, 1fr);
  gap: 1rem;
  padding: 1.1rem var(--page-margin) 4rem;
}

@media print {
  :root { --paper: white; --page-margin: 0 }

  /* A long name in a warning mustn't make the page wider than the paper. */
  .doubts { overflow-wrap: anywhere }

  /* One picker's slip mustn't be printed with everyone else's pay behind it. */
  main:has(~ dialog[open]) { display: none }
}

[role="tabpanel"] { padding: 0 }

.cards {
  display: grid;
  grid-template-columns: repeat(auto-fill, minmax(min(20rem, 100%), 1fr));
  gap: 0.75rem;
}

.panel {
  min-width: 0;
  padding: 1rem 1.15rem;
  border: 1px solid var(--border);
  border-radius: var(--radius);
  background: var(--card);
}

.panel.empty { padding-block: 3rem }

.hint { margin: 0; font-size: 0.85rem }
.lead { margin: 0 }

.panel > header {
  display: flex;
  flex-wrap: wrap;
  align-items: center;
  justify-content: space-between;
  gap: 0.25rem 1rem;
}

.panel h2 { margin: 0; font: 600 1.25rem var(--font-heading); overflow-wrap: anywhere }
