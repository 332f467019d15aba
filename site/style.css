@import "stet/look";

@palette { color: #2f6b3a; gray: warm }

:root {
  --radius: 10px;
  --font-heading: "Iowan Old Style", "Palatino Linotype", Palatino, Georgia, "Liberation Serif", serif;
  --paper: light-dark(#faf6ee, #191614);
  --orchard: #23402c;
  --on-orchard: #f7f2e4;
  --leaf: light-dark(#3f7d45, #79b87e);
  --leaf-light: light-dark(#a9cf8f, #44693f);
  --gold: light-dark(#e09a1a, #eeb343);
  --page-margin: max(1rem, (100vw - 76rem) / 2);
}

:root, body { background: var(--paper) }

main {
  display: grid;
  grid-template-columns: minmax(0, 1fr);
  gap: 1rem;
  padding: 1.1rem var(--page-margin) 4rem;
}

.day-heading {
  display: flex;
  flex-wrap: wrap;
  align-items: end;
  justify-content: space-between;
  gap: 0.75rem 2rem;
}

h1 { font-size: clamp(1.45rem, 4vw, 2rem) }
