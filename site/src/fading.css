svg { display: block; width: 100%; }
text { fill: var(--muted-foreground); font-size: 11px; }
path { fill: none; stroke: var(--line); stroke-width: 1.5; }
.grid { stroke: var(--border); stroke-width: 0.75; }
.used { fill: var(--primary-text); stroke: none; opacity: 0.13; }

.spring { --line: var(--primary-text); stroke-width: 2.5; }
[data-threshold="grip"] { --line: #cf8f12; --dashes: dashed; stroke-dasharray: 6 3; }
[data-threshold="start"] { --line: var(--stop); }
[data-threshold="roll"] { --line: var(--muted-foreground); --dashes: dotted; stroke-dasharray: 2 3; }

.legend { display: grid; grid-template-columns: repeat(4, 1fr); gap: 0.6rem; margin: 0; }
.legend div { display: grid; grid-template-columns: 1fr; gap: 0; align-content: space-between; padding-top: 0.2rem; border-top: 3px var(--dashes, solid) var(--line); }
dt { color: var(--muted-foreground); font-size: 0.75rem; }
dd { margin: 0; font-weight: 600; }

/* The chart's lines keep their colors in a contrast theme, so the legend's have to as well. */
@media (forced-colors: active) {
  .legend div { forced-color-adjust: none; }
  dt, dd { forced-color-adjust: auto; }
}
