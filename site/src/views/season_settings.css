.settings { display: grid; grid-template-columns: minmax(0, 1fr); gap: 1.25rem }

@media (min-width: 60rem) {
  .settings { grid-template: auto 1fr / repeat(2, minmax(0, 1fr)) }
  .well { grid-row: span 2 }
}

.panel.well { gap: 0.45rem }
.well form { margin-top: 0.4rem; padding-top: 0.8rem; border-top: 1px solid var(--rule) }

.amount-row {
  display: grid;
  grid-template-columns: minmax(0, 15rem) 6.5rem 2.25rem;
  align-items: center;
  gap: 0.5rem;
  font-weight: 500;
}

.amount-row span { grid-column: 1 }
.amount-row input { grid-column: 2; text-align: end }
