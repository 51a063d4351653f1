.welcome {
  display: flex;
  align-items: center;
  justify-content: space-between;
  gap: 1rem;
  padding: 0.45rem 0.5rem 0.45rem 0.9rem;
  border-radius: var(--radius);
  background: color-mix(in srgb, var(--shoot) 35%, transparent);
}

.welcome button { flex: none }

.made-up { padding: 0.6rem 0.9rem; border-radius: var(--radius); background: var(--warning-soft) }
