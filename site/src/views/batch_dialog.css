.forecast {
  display: grid;
  gap: 0.6rem;
  padding: 0.8rem;
  border-radius: var(--radius);
  background: var(--sand);
  font-size: 0.85rem;
}

p { margin: 0 }
dl { display: grid; grid-template-columns: repeat(3, 1fr); gap: 0.5rem; margin: 0 }
dl div { display: block; color: var(--muted-foreground) }
dd { margin: 0; font-weight: 600 }
.ready dd { color: var(--leaf) }
