.steps { display: grid; grid-template-columns: repeat(3, 1fr); gap: 0.5rem; padding: 0; list-style: none }
.steps li { display: grid; align-content: start; margin: 0; padding-top: 0.5rem; border-top: 4px solid var(--accent); color: var(--muted-foreground) }
.steps li.reached { border-color: var(--primary) }
.steps li[aria-current] { color: var(--foreground) }
