.page { max-width: 86rem; margin: 0 auto; padding: 0 1.25rem 2rem }

header { display: flex; flex-wrap: wrap; align-items: center; gap: 0.3rem 1.5rem; padding: 0.7rem 0 }
h1 { font-size: 1.6rem }
.screens { margin: 0; border: 0; box-shadow: none }
.screen { margin: 0; padding: 0 }
.actions { display: flex; align-items: center; gap: 0.6rem; margin-left: auto }
.history { display: flex }
.alert { margin-bottom: 1rem }

.beside { display: grid; grid-template-columns: minmax(0, 1fr) 20rem; align-items: start; gap: 1rem }
aside > :global(section) { padding: 0.85rem 1.1rem }
aside > :global(section + section) { border-top: 1px solid var(--rule) }

@media (max-width: 1100px) {
  .beside { grid-template-columns: minmax(0, 1fr) }
}

@media (640px < width <= 1100px) {
  aside { display: grid; grid-template: auto 1fr / repeat(3, minmax(0, 1fr)); grid-auto-flow: column }
  aside > :global(.settings), aside > :global(.cold-list) { grid-row: span 2; border-top: 0; border-left: 1px solid var(--rule) }
  aside > :global(.cost) { grid-area: 2 / 1 }
}

@media (max-width: 640px) {
  .page { padding-inline: 0.5rem }
  header { column-gap: 0 }
  h1 { flex: 1; padding-right: 1rem; font-size: 1.15rem; line-height: 1.1 }
  .actions { gap: 0.1rem }
  .screens { order: 1; width: 100% }
}

@media print { .screens, .actions { display: none } }
