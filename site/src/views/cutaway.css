.walls, .air { stroke: #3d332d; stroke-width: 1.5 }
.roof { fill: #4d4750; stroke: #332e36; stroke-width: 3; stroke-linejoin: round }
.chimney { fill: #8d5442 }

.courses { stroke: rgb(50 40 35 / 0.35); stroke-width: 1 }
.courses-stone path:nth-child(even) { stroke-dasharray: 34 4 }

text { text-anchor: middle; fill: #2b211b; font-variant-numeric: tabular-nums }
.air-reading { font-size: 25px; font-weight: 700 }
.wall-reading { font-size: 13px }
.name { fill: #fff; font-size: 13px; font-weight: 600 }

.bunting path { fill: #c2452d }
.bunting path:nth-child(3n + 2) { fill: #fffaf0 }
.bunting path:nth-child(3n) { fill: #35608f }

.radiator rect { fill: #f4f2ee; stroke: #5d524a; transition: fill 0.3s }
.radiator.hot rect { fill: #e5401c; stroke: #8c2610 }
.shimmer { fill: none; stroke: #d63a17; stroke-width: 1.6; stroke-linecap: round; opacity: 0 }
.hot .shimmer { opacity: 0.8 }

.smoke circle { fill: #f1eeea; opacity: 0 }
.smoke.rising circle { opacity: 0.5 }

.legs { stroke: #38302e; stroke-width: 4 }
.head { fill: #e9bd98; stroke: #6b4a35; stroke-width: 0.8 }
.coat { fill: #8c3b4e }
.visitors > :nth-child(3n + 2) .coat { fill: #39664c }
.visitors > :nth-child(3n) .coat { fill: #54467f }
.visitors > :nth-child(4n + 2) .head { fill: #a26c48 }
.woollens { fill: #1f6fc0; stroke: #fff; stroke-width: 0.7 }

@media (prefers-reduced-motion: no-preference) {
  .smoke.rising circle { animation: puff 3s linear infinite }
  .smoke.rising circle:nth-child(2) { animation-delay: -1s }
  .smoke.rising circle:nth-child(3) { animation-delay: -2s }
  .hot .shimmer { animation: rise 1.4s ease-out infinite }
  .shivering .person { animation: shiver 0.12s linear infinite alternate }
}

@keyframes puff {
  from { opacity: 0.8; transform: scale(0.6) }
  to { opacity: 0; transform: translate(36px, -26px) scale(1.8) }
}

@keyframes rise { to { opacity: 0; transform: translateY(-7px) } }
@keyframes shiver { from { transform: translateX(-0.7px) } to { transform: translateX(0.7px) } }
