.count {
  min-width: 1.6rem;
  padding: 0.05rem 0.4rem;
  border-radius: 1rem;
  background: color-mix(in srgb, var(--shelf) 24%, transparent);
  color: var(--foreground);
  font-size: 0.78rem;
  text-align: center;
}

.cell { line-height: 1.3; }
.cell b { font-weight: 500; }
.cell small { display: block; font-size: 0.75rem; font-weight: 400; }
.cell small:not(.warning) { color: var(--muted-foreground); }

/* Eight columns only fit beside the form if their notes and ranges can wrap. */
.cell small:not(.warning), .span { white-space: normal; }
.span span { white-space: nowrap; }

/* Up to 48rem, data_table draws cards, and keeps their labels in the cells' padding. */
@media (width > 48rem) {
  .motors :global(:is(th, td)) { min-width: 0; }
  .motors :global(:is(th, td):not(:first-child, :last-child)) { padding-inline: 0.4rem; }
  .motors :global(:is(th, td):last-child) { width: 7rem; padding-inline-start: 1rem; }
}

@media (max-width: 46rem) {
  .shelves { justify-content: space-between; gap: 0; }
  .shelves :global([role="tab"]) { flex-direction: column; gap: 0.15rem; height: auto; padding: 0.4rem 0; font-size: 0.8rem; }
}

@media (forced-colors: active) {
  .count { background: none; color: inherit; }
}
