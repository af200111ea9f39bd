.timeline { --head: 8.6rem; --margin: 1rem; overflow: hidden }

.days { display: grid; grid-template-columns: repeat(7, 1fr); gap: 0; margin: 0; padding: 0; background: var(--sunken); border: 0; box-shadow: none }
.days :global([role=tab]) { display: grid; grid-template-columns: 1fr; gap: 0.2rem; height: auto; min-width: 0; margin: 0; padding: 0.45rem 0.7rem 0.6rem; border-radius: 0 }
.days :global([role=tab][aria-selected=true]) { background: var(--panel) }
.day-name { display: flex; align-items: center; justify-content: space-between; font-weight: 600 }
.cold-mark { display: flex; color: var(--cold) }

.day { margin: 0; padding: 0 }
.tracks { position: relative; padding-right: var(--margin); user-select: none }
.track { display: grid; grid-template-columns: var(--head) minmax(0, 1fr); border-bottom: 1px solid var(--rule) }
.head { display: grid; align-content: center; justify-items: start; min-width: 0; padding: 0.15rem 0.5rem 0.15rem var(--margin); line-height: 1.25 }
.head > * { max-width: 100%; overflow: hidden; text-overflow: ellipsis; white-space: nowrap }
.head strong { font-size: 0.8rem }
.head small { color: var(--muted-foreground); font-size: 0.72rem }

.lane {
  position: relative;
  display: grid;
  background: linear-gradient(to right, var(--rule) 1px, transparent 1px) 0 0 / 12.5% 100%;
}

.ruler-track { height: 2.6rem }
.hours { display: grid; grid-template-columns: repeat(8, minmax(0, 1fr)); align-items: center; color: var(--muted-foreground); font-size: 0.72rem }
.hours span { padding-left: 4px }

/* The slider lies unseen over the ruler, and the playhead is drawn where its thumb is. */
.lane input { position: absolute; inset: 0 -8px; width: calc(100% + 16px); max-width: none; height: 100%; margin: 0; opacity: 0; cursor: ew-resize }
.overlay { position: absolute; inset: 1.7rem var(--margin) 0 var(--head); pointer-events: none }
.playhead { position: absolute; top: 0; bottom: 0; width: 2px; margin-left: -1px; background: var(--foreground) }
.playhead::before { content: ""; position: absolute; top: -2px; left: -6px; width: 14px; height: 12px; border-radius: 3px 3px 8px 8px; background: inherit }
.tracks:has(input:focus-visible) .playhead::before { outline: 2px solid var(--heat); outline-offset: 2px }

.timer-lane { position: relative; min-height: 2.2rem }
.setting { top: 0.4rem; bottom: 0.4rem; display: grid; place-items: center; border-radius: 5px; background: var(--stripes); container-type: inline-size }
.setting span { padding: 0 0.3rem; border-radius: 3px; background: var(--panel); font-size: 0.72rem; line-height: 1.3; white-space: nowrap }
@container (max-width: 5rem) { .setting span { display: none } }

.source { display: flex; flex-wrap: wrap; align-items: center; gap: 0.4rem 0.9rem; padding: 0.5rem var(--margin); font-size: 0.78rem }
.source .end { margin-left: auto }
.key::before { content: ""; display: inline-block; width: 1.1rem; margin-right: 0.35rem; vertical-align: middle }
.air::before { border-top: 2px solid var(--heat) }
.walls::before { border-top: 2px dashed var(--wall) }
.booked::before { height: 0.6rem; border-top: 2px solid var(--snug); background: var(--snug-wash) }

@media (max-width: 640px) {
  .timeline { --head: 0px; --margin: 0.6rem }
  .days :global([role=tab]) { padding-inline: 0.25rem; font-size: 0.78rem }
  .tracks { padding-left: var(--margin) }
  .track { grid-template-columns: minmax(0, 1fr) }
  .head { position: relative; z-index: 1; background: var(--panel); display: flex; align-items: baseline; gap: 0.5rem; padding: 0.35rem 0 0 }
  .ruler-track { height: auto }
  .hours { height: 2.4rem; font-size: 0.62rem }
  .overlay { inset: 4.2rem var(--margin) 0 }
  .source .end { margin-left: 0 }
}
