.badge:not(.success) { max-width: 100%; height: auto; padding-block: 0.2rem; line-height: 1.25; white-space: normal; }

.caution {
  display: flex;
  gap: 0.25rem;
  align-items: center;
  width: fit-content;
  margin-block: 0.1rem;
  padding: 0.05rem 0.4rem;
  border-radius: 0.3rem;
  background: var(--caution);
  color: var(--caution-foreground);
  font-size: 0.72rem;
  font-weight: 600;
  white-space: nowrap;
}

.caution :global(svg) { flex: none; width: 1.1em; height: 1.1em; }
