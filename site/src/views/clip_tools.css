.tools { display: flex; flex-wrap: wrap; align-items: center; gap: 0.3rem 0.5rem; min-height: 2.9rem; padding: 0.35rem var(--margin); border-bottom: 1px solid var(--rule); font-size: 0.8rem }
.day-tools { display: flex; gap: 0.4rem; font-size: var(--font-size) }
.nudger { display: flex; align-items: center }
output { font-weight: 700; font-variant-numeric: tabular-nums }
.follow { margin: 0 0 0 auto; font-size: inherit; font-weight: 400 }

/* The row keeps its height when a clip is selected, so that the track doesn't move under a finger. */
@media (width <= 940px), (1100px < width <= 1270px) {
  .tools { display: grid; grid-template: 2.4rem 2.6rem / auto auto auto 1fr; gap: 0 0.4rem }
  .tools > * { grid-row: 2; justify-self: start }
  .tools > p { grid-column: 1 / -1 }
  .tools > .day-tools { grid-area: 1 / 1 / 2 / -1 }
  .tools > .follow { grid-area: 1 / 1 / 2 / -1; justify-self: end }
}

@media (width <= 460px) {
  .tools > .follow { grid-row: 3; justify-self: start; margin: 0.2rem 0 }
}

/* Where the row is short of room, its buttons' words are only read out. */
@media (width <= 540px) {
  .words { position: absolute; width: 1px; height: 1px; overflow: hidden; clip-path: inset(50%) }
}
