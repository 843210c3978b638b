.badge:not(.success) { max-width: 100%; height: auto; padding-block: 0.2rem; line-height: 1.25; white-space: normal; }

.caution, .chosen {
  display: flex;
  gap: 0.25rem;
  align-items: center;
  width: fit-content;
  margin-block: 0.1rem;
  padding: 0.05rem 0.4rem;
  border-radius: 0.3rem;
  font-size: 0.72rem;
  font-weight: 600;
}

.caution { background: var(--caution); color: var(--caution-foreground); white-space: nowrap; }
.chosen { background: var(--chosen); color: var(--chosen-foreground); white-space: normal; }
.set-aside { border: 1px dashed; background: none; }
:is(.caution, .chosen) :global(svg) { flex: none; width: 1.1em; height: 1.1em; }
