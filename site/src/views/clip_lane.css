.clip-lane { position: relative; height: 2.9rem; cursor: crosshair; outline: none; touch-action: pan-y; isolation: isolate }

.clip { top: 0.35rem; bottom: 0.35rem; border-radius: 6px; background: linear-gradient(#d9601f, #b8431a) }
.clip.selected { z-index: 1; outline: 2px solid var(--foreground); outline-offset: 1px }

.clip .body {
  position: absolute;
  inset: 0;
  display: grid;
  place-content: center;
  width: 100%;
  min-width: 0;
  min-height: 0;
  padding: 0;
  background: none;
  color: #fff;
  font-size: 0.74rem;
  font-weight: 600;
  white-space: nowrap;
  cursor: grab;
  container-type: inline-size;
}

/* A locked clip is square, and its padlock is on its top edge, where even the shortest has room. */
.clip.locked { z-index: 2; border-radius: 0; background: #6b3a24 }
.locked .body { cursor: pointer }
.padlock { position: absolute; top: -0.45rem; left: 50%; translate: -50%; display: flex; padding: 2px; border: 1px solid var(--wall); border-radius: 50%; background: var(--panel); pointer-events: none }
.padlock > :global(svg) { width: 11px; height: 11px }

@container (max-width: 5.6rem) { .body span { display: none } }

/* A handle reaches outside its clip, so that even a clip of five minutes can be held by each end. */
.handle { position: absolute; top: 0; bottom: 0; width: calc(8px + min(9px, 30%)); cursor: ew-resize }
.start { left: -8px }
.finish { right: -8px }
.handle::after { content: ""; position: absolute; top: 28%; bottom: 28%; width: 2px; border-radius: 1px; background: #ffe3c9 }
.start::after { right: 3px }
.finish::after { left: 3px }

.tools { display: flex; flex-wrap: wrap; align-items: center; gap: 0.3rem 0.5rem; min-height: 2.9rem; padding: 0.35rem var(--margin); border-bottom: 1px solid var(--rule); font-size: 0.8rem }
.day-tools { display: flex; gap: 0.4rem; font-size: var(--font-size) }
.nudger { display: flex; align-items: center }
output { font-weight: 700; font-variant-numeric: tabular-nums }
.follow { margin: 0 0 0 auto; font-size: inherit; font-weight: 400 }

/* The row keeps its height when a clip is selected, so that the track doesn't move under a finger. */
@media (width <= 940px), (1100px < width <= 1270px) {
  .tools { display: grid; grid-template: 2.4rem 2.6rem / auto auto auto 1fr; gap: 0 0.4rem }
  .tools > * { grid-row: 2; justify-self: start }
  .tools > p { grid-column: 1 / -1 }
  .tools > .day-tools { grid-area: 1 / 1 / 2 / -1 }
  .tools > .follow { grid-area: 1 / 1 / 2 / -1; justify-self: end }
}

@media (width <= 460px) {
  .tools > .follow { grid-row: 3; justify-self: start; margin: 0.2rem 0 }
}

/* Where the row is short of room, its buttons' words are only read out. */
@media (width <= 540px) {
  .words { position: absolute; width: 1px; height: 1px; overflow: hidden; clip-path: inset(50%) }
}
