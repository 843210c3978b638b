/* The margins line the bars up with the inner edges of the slider's thumbs. */
.histogram { display: block; width: calc(100% - 2 * var(--thumb-width)); height: 1.7rem; margin: 0.1rem var(--thumb-width) -0.4rem; }
.moving { fill: var(--muted-foreground); opacity: 0.35; }
.passing { fill: var(--go); }

@media (forced-colors: active) {
  .moving { fill: none; stroke: CanvasText; opacity: 1; vector-effect: non-scaling-stroke; }
  .passing { fill: CanvasText; }
}
