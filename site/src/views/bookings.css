.bookings { display: grid; grid-template-columns: minmax(0, 1fr); gap: 0.8rem; --background: var(--panel) }
.buttons { display: inline-flex }

.verdict { padding: 0.1rem 0.55rem; border-radius: 1rem; background: var(--snug-wash); color: var(--snug); font-size: 0.8rem; font-weight: 600 }
.verdict.cold { background: var(--cold-wash); color: var(--cold) }
