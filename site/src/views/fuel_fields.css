.fuel { display: grid; gap: 0.5rem; border-top: 1px solid var(--rule) }
h3 { font-size: 1.15rem }
.fuel .pair { max-width: 26rem }

/* A price is refused as the caretaker presses something else, which mustn't move meanwhile. */
.refusal { min-height: 1lh; font-size: 0.85rem }
@media (max-width: 520px) { .refusal { min-height: 2lh } }
