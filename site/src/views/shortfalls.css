article { display: grid; gap: 0.35rem; padding-bottom: 0.8rem; border-bottom: 1px solid var(--rule) }
article p, label, .remedies { font-size: 0.85rem }
article b { color: var(--laterite) }

h3 { display: flex; justify-content: space-between; align-items: baseline; gap: 0.5rem; font-size: 0.95rem }
h3 small { color: var(--muted-foreground); font-weight: 400; white-space: nowrap }

.meter { display: flex; height: 0.5rem; overflow: hidden; border-radius: 1rem }
.own { background: var(--leaf) }
.substitute { background: var(--ochre) }
.missing { background: color-mix(in srgb, var(--laterite) 28%, transparent) }

.swap { display: flex; align-items: center; gap: 0.4rem; color: var(--warning); font-weight: 550 }

.remedies { padding: 0.7rem 0.85rem; border-radius: var(--radius); background: var(--sky) }
.remedies b { color: var(--rain) }
.remedies p.instead { margin-top: 0.4rem }
.remedies ul { margin: 0.3rem 0 0; padding-left: 1.1rem; list-style: disc }
