.standing small.short { color: var(--laterite); font-weight: 600 }

/* The rains are there to be compared, so on a phone they stay side by side. */
@media (max-width: 44rem) {
  .readiness :global(:is(td, th, th button)) { font-size: 0.78rem; white-space: normal }
  .readiness :global(:is(td, th)) { padding-inline: 0.15rem }
  .standing small { font-size: 0.7rem }
}
