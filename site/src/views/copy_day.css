.days { display: grid; grid-template-columns: repeat(6, 1fr) }
.days label { display: grid; grid-template-columns: 1fr; justify-items: center; gap: 0.15rem; margin: 0 }
fieldset button { justify-self: start }

.copied p { padding: 0.4rem var(--margin); border-bottom: 1px solid var(--rule); font-size: 0.85rem; font-weight: 600 }

@media print { button, .copied { display: none } }
