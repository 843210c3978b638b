.count {
  min-width: 1.6rem;
  padding: 0.05rem 0.4rem;
  border-radius: 1rem;
  background: color-mix(in srgb, var(--shelf) 24%, transparent);
  color: var(--foreground);
  font-size: 0.78rem;
  text-align: center;
}

.cell { line-height: 1.3; }
.cell b { font-weight: 500; }
.cell small { display: block; font-size: 0.75rem; font-weight: 400; }
.cell small:not(.warning) { color: var(--muted-foreground); }
