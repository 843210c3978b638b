.breaks { display: flex; gap: 0.35rem; margin: 0; padding: 0; list-style: none; }
li { flex: 1; margin: 0; padding: 0.35rem 0.6rem; border: 1px solid var(--border); border-radius: 0.5rem; }
li[aria-current="true"] { border-color: var(--primary); background: var(--primary); color: var(--primary-foreground); }
small { display: block; color: inherit; font-size: 0.75rem; }

@media (forced-colors: active) {
  li[aria-current="true"] { forced-color-adjust: none; border-color: Highlight; background: Highlight; color: HighlightText; }
}
