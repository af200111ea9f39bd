.timer-screen { display: grid; grid-template-columns: 25rem minmax(0, 1fr); gap: 1rem }
.limits { display: flex; flex-direction: column; gap: 0.6rem }
.fields { display: grid; grid-template-columns: 1fr 1fr; gap: 0.6rem }
.fields > :last-child { grid-column: 1 / -1 }
label { margin: 0 }
.hint, .weather-note { font-size: 0.8rem }
h3 { margin-top: auto; font-size: 1rem }

.costs { display: grid; grid-template-columns: repeat(19, minmax(0, 1fr)); min-height: 7rem; gap: 2px }
.costs button { display: grid; grid-template-columns: 100%; align-content: end; gap: 1px; min-width: 0; height: auto; padding: 0; text-align: center }
.costs i { border-radius: 4px 4px 0 0; background: var(--rule) }
.costs small { justify-self: center; padding-top: 2px; writing-mode: vertical-rl; rotate: 180deg; line-height: 1; font-size: 0.7rem; color: var(--muted-foreground) }
.costs b { font-size: 0.7rem }
.costs button:hover i { background: var(--extra-heat) }
.costs button[aria-pressed=true] i { background: var(--heat) }

.timer-card { grid-column: 1 / -1; display: grid; gap: 1rem }
header { display: flex; flex-wrap: wrap; align-items: center; gap: 0.5rem 1.2rem }
header button { margin-left: auto }
.dials { display: flex; flex-wrap: wrap; justify-content: space-evenly; gap: 1rem }
footer { display: grid; grid-template-columns: repeat(auto-fit, minmax(16rem, 1fr)); gap: 1rem 2rem; padding-top: 1rem; border-top: 1px solid var(--rule) }

@media (max-width: 860px) { .timer-screen { grid-template-columns: minmax(0, 1fr) } }

@media print {
  .limits, .squeeze, header button { display: none }
  .timer-card { print-color-adjust: exact }
}
