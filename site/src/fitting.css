.fit { min-height: 2lh; }
.ways { display: grid; grid-auto-flow: column; grid-template: repeat(4, auto) / 1fr 1fr; gap: 0.35rem; }

.way {
  display: flex;
  gap: 0.5rem;
  align-items: center;
  justify-content: start;
  padding: 0.35rem 0.6rem;
  border: 1px solid var(--border);
  border-radius: 0.5rem;
  color: var(--muted-foreground);
  font-size: 0.85rem;
  line-height: 1.25;
  text-align: start;
  white-space: normal;
}

.way b { display: block; color: var(--foreground); font-weight: 500; }
.way.works { background: color-mix(in srgb, var(--go) 14%, transparent); color: var(--go); }
.way[aria-pressed="true"] { border-color: var(--primary); box-shadow: 0 0 0 1px var(--primary); }

@media (forced-colors: active) {
  .way[aria-pressed="true"] { border-color: Highlight; background: Highlight; color: HighlightText; box-shadow: none; }
  .way[aria-pressed="true"] :global(*) { background: none; color: inherit; }
}
