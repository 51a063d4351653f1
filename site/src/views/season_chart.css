.chart { --head: 1.6rem; position: relative; padding-block: var(--head) 1.3rem; font-size: 0.85rem }

.hint { font-size: 0.8rem }

.legend { display: flex; flex-wrap: wrap; gap: 0.2rem 1rem; margin: 0; padding: 0; list-style: none }
.legend li { display: flex; align-items: center; gap: 0.35rem; margin: 0 }
.legend i { width: 1.3rem; height: 0.65rem; border-radius: 1rem }
.legend, .months { font-size: 0.78rem; color: var(--muted-foreground) }

.growing {
  background: repeating-linear-gradient(125deg, var(--shoot) 0 3px, transparent 3px 6px);
  box-shadow: inset 0 0 0 1px var(--shoot);
}

.locked .growing { background: var(--shoot) }
.ready { background: var(--leaf) }

.months .track { height: 1.5rem; border-bottom: 1px solid var(--rule) }

.months span {
  position: absolute;
  inset-block: 0;
  overflow: hidden;
  padding-left: 3px;
  border-left: 1px solid var(--rule);
  white-space: nowrap;
}

.batch { align-items: center; border-bottom: 1px dotted var(--rule) }
.batch .track { height: 1.85rem }
.batch i { position: absolute; inset-block: 27%; transition: opacity 0.3s }
.batch .growing { border-radius: 1rem 0 0 1rem }
.batch .ready { border-radius: 0 1rem 1rem 0 }
.batch .label { display: flex; justify-content: start; align-items: center; gap: 0.3rem; min-width: 0 }
.batch .label :global(svg) { flex: none; width: 0.75rem; color: var(--muted-foreground) }
.batch .name { overflow: hidden; font-weight: 550; text-overflow: ellipsis; white-space: nowrap }
.batch .label:hover .name { text-decoration: underline }
.batch small { margin-left: auto; color: var(--muted-foreground); white-space: nowrap }
.batch .note { color: var(--leaf); font-weight: 550 }
.batch.unused .note { color: var(--muted-foreground); font-weight: 400 }
.batch.unused .ready { opacity: 0.4 }

.markers { position: absolute; inset: 0; pointer-events: none }
.markers .track { grid-row: 1 / -1 }

.wet {
  position: absolute;
  inset: var(--head) 0 1.3rem;
  background: color-mix(in srgb, var(--rain) 8%, transparent);
  transition: left 0.3s;
}

.marker {
  position: absolute;
  inset-block: calc(var(--head) - 0.3rem) 1.3rem;
  border-left: 1px dashed;
  color: var(--rain);
}

.marker.now { border-left-style: dotted; color: var(--foreground) }
.marker.chosen { z-index: 1; margin-left: -1px; border-left: 2px solid }
.marker.chosen span { background: var(--rain); color: var(--paper) }

.marker span {
  position: absolute;
  bottom: 100%;
  padding: 0 0.4rem;
  border-radius: 1rem;
  font-size: 0.75rem;
  font-weight: 600;
  white-space: nowrap;
  translate: -50%;
}

/* The lines can be any distance apart, or none, so no two labels share a row and a side. */
.marker.now span { top: 100%; bottom: auto }

@media (min-width: 44.01rem) {
  .chart { --head: 2.9rem }
  .marker[data-label="early"] span { translate: calc(-100% - 3px) }
  .marker[data-label="usual"] { top: 1.3rem }
  .marker[data-label="late"] span { translate: 2px }
}

@media (max-width: 44rem) {
  .batch { padding-top: 0.2rem }
  .batch .track { height: 1.3rem }
  .batch small { margin-left: 0 }
  .marker:not(.chosen, .now) span { display: none }
  .months { font-size: 0.68rem }
}
