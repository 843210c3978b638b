.clock { display: flex; flex: 0 1 20rem; gap: 0.5rem; align-items: center; }
.clock input { flex: 1; min-width: 0; }
.clock span { min-width: 3.2rem; font-variant-numeric: tabular-nums; text-align: end; }
.primary { min-width: 8.6rem; }

@media (max-width: 46rem) {
  .clock { flex: 1 1 11rem; order: 1; }
  .segmented { order: 2; }
}
