.tray { display: flex; flex: 0 1 33rem; gap: 0.9rem; align-items: center; }
p { flex: none; font-size: 0.8rem; line-height: 1.1; text-align: end; }
b { display: block; color: #fdf6e7; font: 700 1.7rem var(--font-heading); }
.keys { display: grid; flex: 1; grid-auto-flow: column; grid-template: repeat(3, auto) / repeat(20, 1fr); gap: 2px; }
button { min-width: 0; height: auto; min-height: 0; padding: 0; border: 0; }
svg { display: block; width: 100%; height: auto; fill: none; stroke: var(--shelf); stroke-width: 2.8; transition: stroke 0.25s; }
button:hover svg { stroke: var(--brass); }
