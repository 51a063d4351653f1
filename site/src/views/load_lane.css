.load { --tone: var(--rain); margin-top: 1.1rem }
.load[data-resource="beds"] { --tone: light-dark(#86603a, #c39c72) }
.load[data-resource="cistern"] { --tone: light-dark(#1d7a7a, #6cc9c4) }

.label { display: grid; align-content: start; gap: 0.15rem }
strong { display: flex; align-items: center; gap: 0.35rem; color: var(--tone) }
small { color: var(--muted-foreground); line-height: 1.35 }
.stepper { display: flex; align-items: center }
.stepper strong { margin-inline-end: 0.4rem }

/* This underlines the week that the label has. */
[data-resource="cistern"] .week[tabindex="0"] { box-shadow: 0 4px var(--tone) }

.track { display: flex; height: 5.5rem; border-bottom: 1px solid var(--rule) }
.week { position: relative; flex: 1 }
.week:hover, .week:focus-visible { background: color-mix(in srgb, var(--tone) 14%, transparent) }
.week.over { --tone: var(--destructive) }

i { position: absolute; inset: auto 1px 0 0; transition: height 0.3s }
.needed { background: color-mix(in srgb, var(--tone) 42%, transparent) }
.locked { background: var(--tone) }
.supply { right: 0; box-sizing: content-box; border-top: 2px solid var(--foreground) }

@media (max-width: 44rem) {
  .track { margin-top: 0.5rem }
}

@media print {
  .stepper button { display: none }
}
