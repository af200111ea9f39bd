.dial { display: grid; align-content: start; justify-items: center; gap: 0.5rem; width: 9.5rem; margin: 0; break-inside: avoid }
svg { width: 100%; filter: drop-shadow(0 2px 2px rgb(60 40 20 / 0.25)) }
.idle svg { opacity: 0.55 }

.case { fill: #e9dfc9; stroke: #b9ab90 }
.ring { rotate: -90deg; fill: none; stroke-width: 14 }
.unset { stroke: #4c4541 }
.set { stroke: #f26a2a }
.sometimes { stroke: #f7c3a3 }
.slots { stroke: #e9dfc9; stroke-dasharray: 0.16 0.84; stroke-dashoffset: 0.08 }
.face { fill: #fbf6ea }
text { fill: #4c4541; font-size: 9.5px; font-weight: 600; text-anchor: middle }
.knob { fill: #e2d7bf; stroke: #b9ab90 }
.grip { fill: #cdbfa2; stroke: #a8997c }

figcaption { display: grid; color: inherit; font-size: 0.9rem; text-align: center; font-variant-numeric: tabular-nums }
figcaption strong { font: 700 1.15rem var(--font-heading) }

@media (prefers-reduced-motion: no-preference) {
  .set { transition: stroke-dasharray 0.5s, stroke-dashoffset 0.5s }
}
