.titled > div { flex: 1 1 20rem }
section { border-top: 1px solid var(--rule) }
h3 { font-size: 1.15rem; overflow-wrap: anywhere }

.room { display: grid; grid-template-columns: minmax(0, 1fr) 22rem; align-items: center; gap: 0.8rem 2rem }
.facts { display: grid; gap: 0.45rem }
ul { margin: 0; padding: 0; list-style: none }
ul:empty { display: none }
li { display: flex; align-items: center; justify-content: space-between; margin: 0; border-bottom: 1px dotted var(--rule) }
.trust { font-size: 0.85rem; font-style: italic }

.fuel { display: grid; gap: 0.5rem }
.fuel .pair { max-width: 26rem }

/* A price is refused as he presses something else, which mustn't move from under him. */
.refusal { min-height: 1lh; font-size: 0.85rem }
@media (max-width: 520px) { .refusal { min-height: 2lh } }

@media (max-width: 760px) { .room { grid-template-columns: minmax(0, 1fr) } }
