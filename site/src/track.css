.springs { display: flex; gap: 0.5rem; align-items: center; width: fit-content; margin-bottom: 0.6rem; font-size: 0.85rem; }

.track { display: grid; gap: 3px; margin: 0; padding: 0; list-style: none; }
.lane { --toy-width: 3.6rem; display: grid; grid-template-columns: 12.5rem 1fr; gap: 0 0.4rem; margin: 0; }

.entrant { display: flex; gap: 0.5rem; align-items: center; min-height: 2rem; }
.nameplate { display: grid; flex: 1; justify-items: start; line-height: 1.25; white-space: nowrap; }
.nameplate small { font-size: 0.75rem; }

.bib {
  flex: none;
  width: 1.5rem;
  border-radius: 50%;
  background: var(--lane);
  color: white;
  font: 700 0.8rem / 1.5rem var(--font-sans);
  text-align: center;
}

/* A floor is the same color in the dark, so what's written on it is too. */
.floor { display: grid; min-height: 4.5rem; border-radius: 0.35rem; box-shadow: inset 0 -4px #0002; color: #2a2522; }

.notice { place-self: center start; margin-inline: 0.75rem; padding: 0.1rem 0.6rem; border-radius: 1rem; background: #fffb; font-size: 0.8rem; }
.notice.failed { background: #a8301f; color: white; font-weight: 600; }

.worst { padding: 0.1rem 0.6rem; border-radius: 0.35rem 0.35rem 0 0; background: #a8301f; color: white; font-size: 0.78rem; font-weight: 600; }
.worst + .course { min-height: 3.9rem; }

/* A course begins at the starting line, and a toy is placed by its nose. */
.course { position: relative; display: grid; margin-inline: calc(var(--toy-width) + 0.4rem) 1.2rem; }
.floor .course { box-shadow: -2px 0 #fff; }
.toy { position: absolute; bottom: 3px; width: var(--toy-width); translate: -100%; }

.finish { position: absolute; inset-block: 0.2rem 4px; width: 2px; background: var(--lane); }

.finish span {
  position: absolute;
  left: 1px;
  padding: 0 0.4rem;
  border-radius: 2px;
  background: var(--lane);
  color: white;
  font-size: 0.72rem;
  font-weight: 600;
  line-height: 1.05rem;
  white-space: nowrap;
}

.trail { position: absolute; bottom: 0; height: 4px; background: var(--lane); }
.footprint { position: absolute; bottom: 7px; width: 4px; height: 4px; border-radius: 50%; background: var(--lane); translate: -50%; }

.gauges { display: flex; gap: 0.4rem; align-items: center; font-variant-numeric: tabular-nums; }
.gauges progress { width: 3.2rem; height: 0.35rem; }

.keys small { display: block; font-size: 0.72rem; line-height: 1.3; }
.ruler { grid-column: -2; height: 1.3rem; color: var(--muted-foreground); font-size: 0.72rem; }

.ruler span {
  position: absolute;
  padding-top: 0.35rem;
  background: linear-gradient(currentColor 0 0) top / 1px 0.35rem no-repeat;
  white-space: nowrap;
  translate: -50%;
}

@media (max-width: 46rem) {
  .track { gap: 0.75rem; }
  .lane { --toy-width: 3rem; grid-template-columns: 1fr; }
  .entrant { padding-bottom: 0.2rem; }
  .floor { min-height: 3.9rem; }
  .nameplate { display: flex; flex-wrap: wrap; gap: 0 0.5rem; align-items: baseline; }
  .keys { order: 1; }
  .ruler { font-size: 0.62rem; }
}

/* A contrast theme removes shadows, and any background that isn't one of its own colors. */
@media (forced-colors: active) {
  .floor, .finish span, .gauges progress { outline: 1px solid; outline-offset: -1px; }
  .floor .course::before { content: ""; position: absolute; inset-block: 0; left: -2px; border-left: 2px solid; }
  .finish, .trail, .footprint { background: CanvasText; }
  .finish span { background: Canvas; }
  .gauges progress, .ruler span { forced-color-adjust: none; color: CanvasText; }
  .gauges progress { background: Canvas; }
  .gauges progress::-webkit-progress-bar { background: Canvas; }
  .gauges progress::-webkit-progress-value { background: CanvasText; }
  .gauges progress::-moz-progress-bar { background: CanvasText; }
}
