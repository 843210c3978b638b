.toy { display: grid; gap: 1rem; }
.segmented { display: flex; width: 100%; }
.segmented button { flex: 1; padding-inline: 0.4rem; }

fieldset { display: grid; gap: 0.3rem; min-width: 0; margin: 0; padding: 0; border: 0; }
legend, .entry label { font-size: 0.85rem; font-weight: 600; }
legend { margin-bottom: 0.35rem; padding: 0; }
input[inputmode] { width: 100%; min-width: 0; text-align: end; font-variant-numeric: tabular-nums; }
.cavity input { font-size: 0.9rem; }
input:invalid { border-color: var(--stop); outline-color: var(--stop); }

/* The limits float over the form while an entry is wrong, so that nothing moves when they go. */
fieldset, .entry { position: relative; }
.limits { position: absolute; top: 100%; right: 0; z-index: 1; display: none; margin-top: 0.25rem; padding: 0.2rem 0.6rem; border-radius: 0.4rem; background: #a8301f; color: white; }
:is(fieldset, .entry):has([inputmode]:invalid) .limits { display: block; }

.cavity { display: grid; grid-template-columns: repeat(3, 1fr); gap: 0.4rem; }
.cavity label { gap: 0.15rem; color: var(--muted-foreground); font-size: 0.75rem; font-weight: 400; }

.entry { display: grid; grid-template-columns: 1fr 5.6rem; gap: 0.2rem 0.5rem; align-items: center; }
.entry [type="range"] { grid-column: 1 / -1; width: 100%; margin: 0; }

.choices { display: grid; grid-template-columns: repeat(5, 1fr); gap: 0.25rem; }

.choice {
  position: relative;
  display: grid;
  grid-template-columns: 1fr;
  align-content: start;
  gap: 0.2rem;
  padding: 0.2rem;
  border: 1px solid var(--border);
  border-radius: 0.5rem;
  color: var(--muted-foreground);
  font-size: 0.72rem;
  line-height: 1.15;
  text-align: center;
}

.choice input { position: absolute; inset: 0; width: 100%; height: 100%; margin: 0; opacity: 0; cursor: pointer; }
.choice:has(:checked) { border-color: var(--primary); background: var(--primary); color: var(--primary-foreground); }
.choice:has(:focus-visible) { outline: 2px solid var(--ring); outline-offset: 2px; }
.side-name { padding-block: 0.55rem; font-size: 0.8rem; text-transform: capitalize; }
.swatch { height: 1.9rem; border-radius: 0.3rem; }
.tick { justify-items: center; padding-block: 0.3rem; }
.hint { display: block; margin-top: 0.3rem; font-size: 0.75rem; line-height: 1.3; }

@media (forced-colors: active) {
  .choice:has(:checked) { forced-color-adjust: none; border-color: Highlight; outline-color: CanvasText; background: Highlight; color: HighlightText; }
  .swatch { forced-color-adjust: none; border: 1px solid; }
}
