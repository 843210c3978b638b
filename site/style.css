@import "stet/look";

@palette { color: #17565f; gray: warm }

:root {
  --font-heading: "Iowan Old Style", "Palatino Linotype", Georgia, "DejaVu Serif", serif;
  --paper: light-dark(#f3ecdf, #151412);
  --enamel: #143c44;
  --brass: #e6b450;
  --go: light-dark(#1f7a52, #58c795);
  --stop: light-dark(#c8402e, #f2806e);
  --caution: light-dark(#fdeab8, #4a3608);
  --caution-foreground: light-dark(#6b4500, #fbd77f);
  --chosen: light-dark(#bcdde3, #17454c);
  --chosen-foreground: light-dark(#12464e, #c4e9ef);
  --gutter: max(1rem, (100vw - 88rem) / 2);
}

body { background: var(--paper); }
h1, h2, h3, p { margin: 0; }
h2 { font-family: var(--font-heading); font-size: 1.15rem; }

.masthead {
  display: flex;
  flex-wrap: wrap;
  gap: 0.75rem 1rem;
  align-items: center;
  padding: 0.8rem var(--gutter);
  border-bottom: 3px solid var(--brass);
  background: var(--enamel);
  color: #fdf6e7;
}

.masthead hgroup { flex: 1 1 15rem; }
.masthead h1 { font-size: clamp(1.25rem, 4vw, 1.6rem); }
.masthead p { color: #c3d8d8; font-size: 0.9rem; }

.bench { display: grid; gap: 1rem; align-items: start; padding: 1rem var(--gutter) 2rem; }

.panel {
  --background: var(--card);
  min-width: 0;
  padding: 1rem;
  border: 1px solid var(--border);
  border-radius: 0.9rem;
  background: var(--card);
}

.title-bar { display: flex; flex-wrap: wrap; gap: 0.5rem 0.75rem; align-items: center; margin-bottom: 0.6rem; }
.title-bar > :first-child { margin-inline-end: auto; }

@media (min-width: 70rem) {
  .bench { grid-template-columns: 19.5rem 1fr; grid-template-rows: auto 1fr; }
  .sidebar { position: sticky; top: 1rem; grid-row: span 2; max-height: calc(100dvh - 2rem); overflow-y: auto; }
}

.lane-1 { --lane: #c93c2a; }
.lane-2 { --lane: #1f6bb5; }
.lane-3 { --lane: #20794f; }
.lane-4 { --lane: #8346ad; }

.shelf-offered { --shelf: #4cbf8b; }
.shelf-filtered { --shelf: #86aedd; }
.shelf-still { --shelf: #ee6f5b; }
.shelf-refused { --shelf: #66797c; }

/* The floors are drawn both as swatches and under the track. */
.floor-tile {
  background:
    linear-gradient(90deg, #b4c9cd 2px, transparent 0) 20px 0 / 58px 58px,
    linear-gradient(125deg, #e3eff0 40%, #f5fbfb 50%, #dbeaec 60%) 20px 0 / 58px 58px;
}

.floor-wood {
  background:
    repeating-linear-gradient(179deg, #a56c2d1c 0 1px, transparent 1px 7px, #a56c2d10 7px 10px, transparent 10px 17px),
    #ecd0a0;
}

.floor-mat { background: radial-gradient(#9cc9ac 1.5px, transparent 2px) 0 0 / 9px 9px, #c0e2ca; }

.floor-carpet {
  background: repeating-conic-gradient(#c6c5db 0 25%, #d6d5e7 0 50%) 0 0 / 6px 6px;
}

.floor-rug {
  background:
    repeating-linear-gradient(72deg, #c98f8333 0 2px, transparent 2px 7px),
    repeating-linear-gradient(105deg, #fff5 0 2px, transparent 2px 5px),
    #e8c4b8;
}
