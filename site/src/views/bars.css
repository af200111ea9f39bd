.bar { position: absolute; box-sizing: border-box }

.strip {
  position: relative;
  height: var(--strip-height, 9px);
  border-radius: 3px;
  background: color-mix(in srgb, var(--wall) 16%, transparent);
  overflow: hidden;
}

.extra, .asked { top: 0; bottom: 0 }
.extra { background: var(--stripes) }
.asked { background: var(--heat) }

@media (prefers-reduced-motion: no-preference) {
  .extra { transition: left 0.35s, width 0.35s }
}
