.room-lane { position: relative; height: 5rem; cursor: ew-resize; touch-action: pan-y }
svg { position: absolute; inset: 0; width: 100%; height: 100%; pointer-events: none }

.air { color: var(--heat) }
.walls { color: var(--wall) }
polyline { fill: none; stroke: currentColor; stroke-width: 2; stroke-linejoin: round; vector-effect: non-scaling-stroke }
polyline.walls { stroke-width: 1.5; stroke-dasharray: 4 3 }
.glow { fill: var(--heat); opacity: 0.07 }

.dot { position: absolute; z-index: 1; width: 9px; height: 9px; border: 1.5px solid var(--panel); border-radius: 50%; background: currentColor; translate: -50% -50% }

.booking {
  bottom: 0;
  display: flex;
  align-items: end;
  padding: 0 0 2px 3px;
  border-top: 2px solid;
  background: var(--snug-wash);
  color: var(--snug);
  font-size: 0.7rem;
  line-height: 1.12;
  overflow: hidden;
  container-type: inline-size;
}

.booking.cold { border-top-style: dotted; background: var(--cold-wash); color: var(--cold) }
.booking span { position: relative; z-index: 1 }
@container (max-width: 2.4rem) { .booking span { font-size: 0 } .booking b { font-size: 0.62rem } }

.reading { font-size: 0.75rem; font-variant-numeric: tabular-nums }
.reading b { font-size: 0.95rem }
.reading.air { color: var(--primary-text) }
