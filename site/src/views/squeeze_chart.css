.summary { margin: 0.4rem 0 0.7rem }
.summary b { white-space: nowrap }
.summary b::before { content: ""; display: inline-block; width: 0.8rem; height: 0.8rem; margin: 0 0.25rem -1px 0.1rem; border-radius: 3px }
.asked::before { background: var(--heat) }
.extra::before { background: var(--stripes) }

.hours { display: grid; grid-template-columns: repeat(8, minmax(0, 1fr)); margin-left: 3rem; color: var(--muted-foreground); font-size: 0.7rem }
.hours span { padding: 0 0 3px 3px; border-left: 1px solid var(--rule) }

.rows { position: relative; --strip-height: calc(100% - 1px) }
.day-row { position: absolute; left: 0; right: 0; display: grid; grid-template: 100% / 3rem 1fr }
.day-row > span { display: flex; align-items: center; padding-left: 0.4rem; border-left: 3px solid var(--wall); font-size: 0.85rem; font-weight: 600 }

@media (prefers-reduced-motion: no-preference) {
  .day-row { transition: top 0.5s ease-in-out, height 0.5s }
}
