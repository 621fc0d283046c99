.makeup { display: grid; gap: 0.75rem; padding: 0; list-style: none }
.makeup li { display: grid; grid-template-columns: auto 1fr; gap: 0 0.75rem; margin: 0; padding-inline-start: 0.75rem; border-inline-start: 4px solid var(--group) }
.makeup span { text-align: end }
.makeup small { grid-column: 1 / -1; color: var(--muted-foreground) }
