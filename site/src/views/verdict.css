section { display: grid; gap: 0.5rem; align-content: start; outline: none }
h2 { display: flex; align-items: center; gap: 0.45rem; font-size: 1.15rem }

dl { display: grid; margin: 0; gap: 0 }
dl > div { display: flex; justify-content: space-between; gap: 1rem; padding: 0.28rem 0; border-bottom: 1px dotted var(--rule) }
dt { color: inherit; font-size: inherit; font-weight: 600 }
dd { display: grid; flex: none; margin: 0; font-variant-numeric: tabular-nums; text-align: right }

.overnight { display: flex; align-items: baseline; gap: 0.4rem; font-size: 0.85rem }
.overnight > :global(svg) { flex: none; translate: 0 0.15em }

.switch-times { display: flex; flex-wrap: wrap; align-items: center; justify-content: space-between; gap: 0.2rem 0.6rem; color: var(--muted-foreground); font-size: 0.8rem }
.pins { display: flex; gap: 3px }
.pins i { width: 5px; height: 15px; border-radius: 3px; background: var(--rule) }
.pins .used { background: var(--heat) }
.pins .off { background: var(--wall) }

.cost { gap: 0.1rem }
.figure strong { font: 700 2rem/1.15 var(--font-heading) }
p.muted { font-size: 0.8rem }

.snug { color: var(--snug) }
.chilly { color: var(--cold) }
ul { display: grid; gap: 0.5rem; margin: 0; padding: 0; list-style: none }
li { display: grid; gap: 0.3rem; margin: 0; padding: 0.6rem 0.75rem; border-radius: 9px; background: var(--cold-wash); font-size: 0.84rem; overflow-wrap: anywhere; break-inside: avoid }
li small { display: block; color: var(--cold) }
.row { --gap: 0.3rem }
.why { font-style: italic }

@media print { button { display: none } }
