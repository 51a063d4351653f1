.standing { display: inline-grid; line-height: 1.25 }
b { font-weight: 550 }
small { color: var(--muted-foreground) }
small.short { color: var(--laterite); font-weight: 600 }
