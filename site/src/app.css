.page { max-width: 86rem; margin: 0 auto; padding: 0 1.25rem 2rem }

header { display: flex; flex-wrap: wrap; align-items: center; gap: 0.3rem 1.5rem; padding: 0.7rem 0 }
h1 { font-size: 1.6rem }
.screens { margin: 0; border: 0; box-shadow: none }
.screen { margin: 0; padding: 0 }
.actions { display: flex; align-items: center; gap: 0.6rem; margin-left: auto }
.history { display: flex }
.alert { margin-bottom: 1rem }

.beside { display: grid; grid-template-columns: minmax(0, 1fr) 20rem; align-items: start; gap: 1rem }
aside > :global(section) { padding: 0.85rem 1.1rem }
aside > :global(section + section) { border-top: 1px solid var(--rule) }

@media (max-width: 1100px) {
  .beside { grid-template-columns: minmax(0, 1fr) }
}

@media (max-width: 640px) {
  .page { padding-inline: 0.5rem }
  header { column-gap: 0 }
  h1 { font-size: 1.25rem }
  .screens { order: 1; width: 100% }
}

@media print { .screens, .actions { display: none } }
