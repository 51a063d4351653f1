.top-bar {
  display: flex;
  flex-wrap: wrap;
  align-items: center;
  gap: 0 2rem;
  padding: 0 max(clamp(0.75rem, 3vw, 2rem), 50% - 39rem);
  border-bottom: 1px solid var(--rule);
  background: var(--paper);
}

.title {
  display: flex;
  align-items: center;
  gap: 0.55rem;
  padding-block: 0.65rem;
  font: 600 1.25rem var(--font-heading);
}

.tools { display: flex; margin-inline-start: auto }

.top-bar :global([role="tablist"]) { align-self: stretch; border: 0; box-shadow: none }
.top-bar :global([role="tab"]) { height: auto; min-height: 2.5rem }

@media (max-width: 48rem) {
  .top-bar { column-gap: 0 }
  .top-bar :global([role="tablist"]) { order: 1; width: 100% }
}

@media print {
  .top-bar { display: none }
}
