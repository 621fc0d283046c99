.question-card { display: grid; grid-template-columns: minmax(0, 1fr) clamp(5.5rem, 22vw, 8rem); gap: 1rem; align-items: center; color: inherit; text-decoration: none }
.question-card:hover { border-color: var(--ring) }
.question-card > div { display: grid; gap: 0.4rem; justify-items: start }
h3, p { margin: 0 }
.eyebrow { color: var(--muted-foreground) }
h3 { font-size: 1.4rem; line-height: 1.2; text-wrap: pretty }
.outcome { color: var(--primary-text); font-weight: 600 }
.muted { font-size: 0.9rem }
