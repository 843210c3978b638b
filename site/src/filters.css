.filters { display: grid; grid-template-columns: repeat(4, 1fr); gap: 0.6rem; margin-bottom: 0.5rem; }
.filter { min-width: 0; padding: 0.55rem 0.7rem 0.3rem; border: 1px solid var(--border); border-radius: 0.6rem; }
.filter.is-set { border-color: var(--primary); }
h3 { font-size: 0.85rem; }
output { display: block; color: var(--muted-foreground); font-size: 0.8rem; white-space: nowrap; }
.is-set output { color: var(--primary-text); font-weight: 600; }

/* The margins line the bars up with the inner edges of the slider's thumbs. */
.histogram { display: block; width: calc(100% - 32px); height: 1.7rem; margin: 0.1rem 16px -0.4rem; }
.moving { fill: var(--muted-foreground); opacity: 0.35; }
.passing { fill: var(--go); }

@media (max-width: 46rem) {
  .filters { grid-template-columns: 1fr 1fr; }
}

/* In a contrast theme the browser would fill each thumb's own slider from its left end. This draws
   one bar in their place, which is solid between the thumbs. */
@media (forced-colors: active) {
  .thumbs {
    --from: calc(8px + (100% - 32px) * var(--low));
    --to: calc(24px + (100% - 32px) * var(--high));
    forced-color-adjust: none;
    background:
      linear-gradient(90deg, transparent var(--from), Highlight 0 var(--to), transparent 0) center / 100% 6px no-repeat,
      linear-gradient(CanvasText 0 0) center / 100% 1px no-repeat;
  }

  .thumbs :global(input) { --ring: Highlight; --input: transparent; appearance: none; }
  .moving { fill: none; stroke: CanvasText; opacity: 1; vector-effect: non-scaling-stroke; }
  .passing { fill: CanvasText; }
}
