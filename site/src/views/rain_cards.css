h1 { font-size: clamp(1.45rem, 3vw, 2rem); line-height: 1.15 }
hgroup p { margin-top: 0.35rem; color: var(--muted-foreground) }

.rain-cards { display: grid; grid-template-columns: repeat(3, minmax(0, 1fr)); gap: 1.25rem }

.rain-card {
  display: grid;
  grid-template-columns: minmax(0, 1fr);
  align-content: start;
  gap: 0.35rem;
  padding: 0.9rem 1.1rem;
  border: 1px solid var(--rule);
  border-radius: 14px;
  background: var(--paper);
  text-align: start;
  white-space: normal;
}

.rain-card:hover { border-color: var(--rain) }

.rain-card[aria-pressed="true"] {
  border-color: var(--rain);
  background: linear-gradient(var(--sky), var(--paper) 85%);
  box-shadow: 0 0 0 1px var(--rain);
}

.when { display: flex; flex-wrap: wrap; align-items: center; gap: 0 0.45rem; color: var(--rain) }
.date { margin-inline-start: auto }
.date, .tally { color: var(--muted-foreground) }
.tally b { font: 600 1.75rem/1.1 var(--font-heading); color: var(--foreground) }

.bed { width: 100%; height: auto }
.bag { fill: var(--soil) }
.bag.bare { fill: none; stroke: var(--laterite); stroke-dasharray: 2 1.5 }
.seedling { fill: var(--leaf) }
.seedling.substitute { fill: var(--ochre) }
.drop { stroke: var(--rain); stroke-linecap: round; opacity: 0; transition: opacity 0.4s }
[aria-pressed="true"] .drop { opacity: 0.5 }

.gaps { display: flex; flex-wrap: wrap; gap: 0 1rem; font-weight: 550 }
.gaps .own { color: var(--leaf) }
.gaps .missing { color: var(--laterite) }
.gaps .substitute { color: var(--warning) }

@media (max-width: 44rem) {
  .rain-cards { gap: 0.4rem }
  .rain-card { padding: 0.6rem; font-size: 0.78rem }
  .when :global(svg) { display: none }
  .date { margin: 0; width: 100% }
  .tally b { display: block; font-size: 1.35rem }
}
