.clip-lane { position: relative; height: 2.9rem; cursor: crosshair; outline: none; touch-action: pan-y; isolation: isolate }

.clip { top: 0.35rem; bottom: 0.35rem; border-radius: 6px; background: linear-gradient(#d9601f, #b8431a) }
.clip.selected { z-index: 1; outline: 2px solid var(--foreground); outline-offset: 1px }

.clip .body {
  position: absolute;
  inset: 0;
  display: grid;
  place-content: center;
  width: 100%;
  min-width: 0;
  min-height: 0;
  padding: 0;
  background: none;
  color: #fff;
  font-size: 0.74rem;
  font-weight: 600;
  white-space: nowrap;
  cursor: grab;
  container-type: inline-size;
}

/* A locked clip is square, and its padlock is on its top edge, where even the shortest has room. */
.clip.locked { z-index: 2; border-radius: 0; background: #6b3a24 }
.locked .body { cursor: pointer }
.padlock { position: absolute; top: -0.45rem; left: 50%; translate: -50%; display: flex; padding: 2px; border: 1px solid var(--wall); border-radius: 50%; background: var(--panel); pointer-events: none }
.padlock > :global(svg) { width: 11px; height: 11px }

@container (max-width: 5.6rem) { .body span { display: none } }

/* A handle reaches outside its clip, so that even a clip of five minutes can be held by each end. */
.handle { position: absolute; top: 0; bottom: 0; width: calc(8px + min(9px, 30%)); cursor: ew-resize }
.start { left: -8px }
.finish { right: -8px }
.handle::after { content: ""; position: absolute; top: 28%; bottom: 28%; width: 2px; border-radius: 1px; background: #ffe3c9 }
.start::after { right: 3px }
.finish::after { left: 3px }
