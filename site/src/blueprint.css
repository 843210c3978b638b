.blueprint {
  display: grid;
  grid-template-columns: 1fr 1fr;
  gap: 1.25rem;
  padding: 0.6rem 0.8rem;
  border-radius: 0.6rem;
  background:
    linear-gradient(#ffffff0d 1px, transparent 0) 0 0 / 14px 14px,
    linear-gradient(90deg, #ffffff0d 1px, transparent 0) 0 0 / 14px 14px,
    var(--enamel);
  color: #dcecec;
}

figure { min-width: 0; margin: 0; }
figcaption { display: flex; flex-wrap: wrap; justify-content: space-between; color: inherit; font-size: 0.72rem; }
svg { display: block; width: 100%; aspect-ratio: 6 / 5; overflow: visible; fill: none; }
svg * { stroke: currentColor; stroke-linejoin: round; stroke-width: 1.5px; vector-effect: non-scaling-stroke; }

.cavity { fill: #ffffff10; stroke-dasharray: 5 4; }
.motor { color: #7fd6c2; fill: currentColor; fill-opacity: 0.3; }
.wheel { fill: #0003; }
.axle, .ground { fill: currentColor; stroke-width: 3px; }
.key { color: var(--brass); fill: currentColor; }
.key.is-hidden { fill: none; stroke-dasharray: 3 2; }

/* Whatever rules the orientation out is drawn in red. */
[data-fault="backward"] .spin,
[data-fault="too_big"] .motor,
[data-fault="key_blocked"] .key,
[data-fault="scrapes"] .ground { color: #ff8672; stroke-width: 2.5px; }
