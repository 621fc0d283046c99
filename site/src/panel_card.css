.makeup { display: grid; gap: 0.75rem; padding: 0; list-style: none }
.makeup li { display: grid; grid-template-columns: auto 1fr; gap: 0 0.75rem; margin: 0; padding-inline-start: 0.75rem; border-inline-start: 4px solid var(--group) }
.makeup span { text-align: end }
.makeup small { grid-column: 1 / -1; color: var(--muted-foreground) }

.key { display: flex; justify-content: center; gap: 1rem; color: var(--muted-foreground); font-size: 0.85rem }
.key span { display: flex; align-items: center; gap: 0.3rem }
.key span::before { content: ""; width: 0.8rem; height: 0.8rem; border: 1.5px dashed; border-radius: 50% }
.key .seated::before { border-style: solid; background: currentColor }
.key .invited::before { border-style: solid; background: var(--accent) }

.admin-changes, .roll-facts { display: grid; gap: 0.5rem }
.admin-changes p, .roll-facts p { margin: 0 }
