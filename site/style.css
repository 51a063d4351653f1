@import "stet/look";

@palette { color: #35702f; gray: warm }

:root {
  --radius: 10px;
  --font-heading: "Iowan Old Style", "Palatino Linotype", Palatino, Charter, Georgia, serif;
  --sand: light-dark(#faf4e8, #191612);
  --paper: light-dark(#fffdf8, #231f1a);
  --rule: light-dark(#e8dcc6, #3b342a);
  --background: light-dark(#fffdf8, #231f1a);
  --soil: light-dark(#4a3526, #87694f);
  --laterite: light-dark(#b0431c, #f29468);
  --leaf: light-dark(#3d7a3a, #79bd6d);
  --shoot: light-dark(#b9d493, #4a6637);
  --ochre: light-dark(#d29a1f, #e2b548);
  --rain: light-dark(#25679a, #7dbbea);
  --sky: light-dark(#e3eff7, #1d2c38);
}

html, body { background: var(--sand) }
h1, h2 { font-family: var(--font-heading); font-weight: 600 }
h2, .panel h1 { font-size: 1.3rem }

.page {
  display: grid;
  gap: 1.25rem;
  grid-template-columns: minmax(0, 1fr);
  max-width: 82rem;
  margin-inline: auto;
  padding: 1.5rem clamp(0.75rem, 3vw, 2rem) 4rem;
}

/* These get the focus when the button that had it goes, and a ring round them looks like a fault. */
.page, .panel { outline: none }

.panel {
  display: grid;
  grid-template-columns: minmax(0, 1fr);
  align-content: start;
  gap: 0.85rem;
  padding: clamp(0.85rem, 2vw, 1.25rem);
  border: 1px solid var(--rule);
  border-radius: 14px;
  background: var(--paper);
}

.page > p, .panel :is(h2, h3, p):not(hgroup *) { margin: 0 }
.panel > header { display: flex; flex-wrap: wrap; align-items: center; gap: 0.5rem }
.panel > header > :first-child { flex: 1 1 19rem }
.panel hgroup p { max-width: 46rem; color: var(--muted-foreground) }

/* Every row of the season's chart has these columns, so that their weeks line up. */
.lane { display: grid; grid-template: "label track note" 1fr / 10.5rem minmax(0, 1fr) 5.2rem; column-gap: 0.75rem }
.lane > .label { grid-area: label }
.lane > .track { grid-area: track; position: relative }
.lane > .note { grid-area: note; text-align: end }

@media (max-width: 44rem) {
  .lane { grid-template: "label note" auto "track track" 1fr / minmax(0, 1fr) 5.5rem }

  /* Here the rains' lines run through the words, so the words go on top. */
  .lane > :is(.label, .note) { z-index: 2; border-radius: 4px; background: var(--paper) }
  .lane > .label { justify-self: start; width: auto; max-width: 100% }
}

.pair { display: grid; grid-template-columns: repeat(2, minmax(0, 1fr)); align-items: end; gap: 0.9rem }
form > footer { flex-wrap: wrap }
form > footer > .aside { margin-inline-end: auto }
.field { display: grid; gap: 0.35rem }

.entries {
  display: grid;
  grid-template-columns: repeat(auto-fit, minmax(8.5rem, 1fr));
  align-items: end;
  gap: 0.75rem;
}

.entries button { align-self: end }

.two-lines { display: inline-grid; line-height: 1.25 }
.two-lines b { font-weight: 550 }
.two-lines small { color: var(--muted-foreground) }

@media print {
  html, body { background: none; print-color-adjust: exact }
  .page { padding: 0 }
  .panel > header > button, td button { display: none }
  .two-lines small { white-space: normal }
}
