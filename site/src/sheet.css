.motor-name { color: var(--foreground); font-weight: 600; text-decoration: underline dotted var(--muted-foreground); }
.motor-sheet { width: min(66rem, 100vw - 1rem); max-width: none; max-height: calc(100dvh - 1rem); gap: 0; }
.title-bar { flex-wrap: nowrap; margin: 0; }
h2 { font-size: 1.5rem; }
.figures { margin: 0.2rem 0 0; font-size: 0.85rem; }

.parts {
  display: grid;
  grid-template-columns: repeat(auto-fit, minmax(min(100%, 22rem), 1fr));
  gap: 1.25rem 2rem;
  align-items: start;
  margin-top: 1rem;
  font-size: 0.9rem;
}

.results { display: grid; gap: 1.25rem; }
.parts :global(.stack) { gap: 0.6rem; }
.parts :global(h3) { font: 700 1.05rem var(--font-heading); }
