.titled > div { flex: 1 1 20rem }
section { border-top: 1px solid var(--rule) }
h3 { font-size: 1.15rem; overflow-wrap: anywhere }

.room { display: grid; grid-template-columns: minmax(0, 1fr) 22rem; align-items: center; gap: 0.8rem 2rem }
.facts { display: grid; gap: 0.45rem }
ul { margin: 0; padding: 0; list-style: none }
ul:empty { display: none }
li { display: flex; align-items: center; justify-content: space-between; margin: 0; border-bottom: 1px dotted var(--rule) }
.trust { font-size: 0.85rem; font-style: italic }

@media (max-width: 760px) { .room { grid-template-columns: minmax(0, 1fr) } }
