.standing small.short { color: var(--laterite); font-weight: 600 }
