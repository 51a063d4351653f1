ul { display: grid; gap: 0.7rem; max-width: 32rem; margin: 0; padding: 0; list-style: none }
li { display: flex; align-items: center; gap: 0.65rem; margin: 0 }
li > :global(svg) { flex: none; color: var(--leaf) }
li > div { display: grid; flex: 1; line-height: 1.3; overflow-wrap: anywhere }
li span { font-weight: 550 }
li small { color: var(--muted-foreground) }

section > button { justify-self: start }
.overdue { border-color: var(--ochre); background: var(--warning-soft) }
