.floor-name, .try { display: grid; gap: 0.1rem; justify-items: start; padding-block: 0.15rem; white-space: normal; }
.try small span { white-space: nowrap; }
.counts { display: flex; gap: 0.15rem; align-items: center; color: var(--primary-text); font-weight: 600; }
.floors :global(:is(th, td)) { min-width: 0; padding-inline: 0 0.4rem; }
.floors :global(:is(th, td):last-child) { padding-inline: 0; }
.floors :global(tr:has(.counts)) { --row-background: color-mix(in srgb, var(--primary) 12%, var(--card)); }
