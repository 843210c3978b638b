details { margin-top: 0.75rem; border: 0; font-size: 0.9rem; }
ul { display: grid; gap: 0.4rem; max-width: 46rem; }
