.panel.beginning { justify-items: center; padding-block: 4rem; text-align: center }

.spread { display: grid; grid-template-columns: minmax(0, 1fr) 21.5rem; align-items: start; gap: 1.25rem }
.spread > div { display: grid; grid-template-columns: minmax(0, 1fr); gap: 1.25rem }

@media (min-width: 66.01rem) {
  .notes { order: 1 }
}

@media (max-width: 66rem) {
  .spread { grid-template-columns: minmax(0, 1fr) }
  .spread > .notes { grid-template-columns: repeat(auto-fit, minmax(min(19rem, 100%), 1fr)) }
}
