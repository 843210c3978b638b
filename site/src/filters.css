.filters { display: grid; grid-template-columns: repeat(4, 1fr); gap: 0.6rem; margin-bottom: 0.5rem; }

/* That's the width of range_slider's thumbs, which the histogram and the bar below line up with. */
.filter { --thumb-width: 16px; min-width: 0; padding: 0.55rem 0.7rem 0.3rem; border: 1px solid var(--border); border-radius: 0.6rem; }
.filter.is-set { border-color: var(--primary); }
h3 { font-size: 0.85rem; }
output { display: block; color: var(--muted-foreground); font-size: 0.8rem; white-space: nowrap; }
.is-set output { color: var(--primary-text); font-weight: 600; }

@media (max-width: 46rem) {
  .filters { grid-template-columns: 1fr 1fr; }
}

/* In a contrast theme the browser would fill each thumb's own slider from its left end. This draws
   one bar in their place, which is solid from the middle of one thumb to the middle of the other.
   The thumbs never overlap, so at 0 their middles are half a thumb and one and a half from the left
   end, and each can travel the slider's width less two thumbs. */
@media (forced-colors: active) {
  .thumbs {
    --travel: calc(100% - 2 * var(--thumb-width));
    --from: calc(0.5 * var(--thumb-width) + var(--travel) * var(--low));
    --to: calc(1.5 * var(--thumb-width) + var(--travel) * var(--high));
    forced-color-adjust: none;
    background:
      linear-gradient(90deg, transparent var(--from), Highlight 0 var(--to), transparent 0) center / 100% 6px no-repeat,
      linear-gradient(CanvasText 0 0) center / 100% 1px no-repeat;
  }

  .thumbs :global(input) { --ring: Highlight; --input: transparent; appearance: none; }
}
