.scene { position: relative }
svg { display: block; width: 100%; aspect-ratio: 1000 / 240 }

.moment {
  position: absolute;
  top: 0.7rem;
  left: 0.8rem;
  display: grid;
  padding: 0.35rem 0.7rem;
  border-radius: 9px;
  background: rgb(24 26 44 / 0.72);
  color: #fff;
  font-size: 0.78rem;
  font-variant-numeric: tabular-nums;
  line-height: 1.3;
}

.moment strong { font-size: 1.05rem }

.sun { fill: #fff3c4; filter: drop-shadow(0 0 10px #ffe28a) }
.moon { fill: #e9edf7; filter: drop-shadow(0 0 6px #aab8e6) }

.land path, .land rect { transition: fill 0.6s }
.far { fill: #9db5a8 }
.church { fill: #82988f }
.near { fill: #7f9f7c }
.grass { fill: #43613f }
.frosty .far { fill: #cfdde4 }
.frosty .near { fill: #e6eef1 }
.frosty .grass { fill: #55707c }
.tree, .fence { fill: none; stroke: #54463b; stroke-linecap: round; stroke-width: 3.5 }
.fence { stroke-width: 2 }

/* A phone crops the fields at each side, and the caption moves out of the roof's way. */
@media (max-width: 640px) {
  svg { aspect-ratio: 660 / 240 }
  .moment { position: static; display: flex; justify-content: space-between; align-items: baseline; border-radius: 0; background: #2b2a38 }
  .moment strong { font-size: 0.9rem }
}
