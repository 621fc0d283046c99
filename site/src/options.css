.option { display: grid; grid-template-columns: auto minmax(0, 1fr); gap: 1rem; align-items: start }
.option .stack { --gap: 0.5rem }
.option h3 { font-size: 1.25rem; line-height: 2rem }
.letter { display: grid; place-items: center; width: 2rem; height: 2rem; border-radius: 50%; background: var(--secondary); font-weight: 600 }
.is-chosen { border-color: var(--ring) }
.is-chosen .letter, .is-chosen .bar div { background: var(--primary); color: var(--primary-foreground) }

.votes { display: grid; grid-template-columns: 1fr 4.5rem; align-items: center; text-align: end }
.bar { height: 0.5rem; border-radius: 0.25rem; background: var(--secondary); overflow: hidden }
.bar div { height: 100%; background: var(--input) }

.decision { display: grid; gap: 0.4rem; padding: 1.5rem; border-radius: var(--radius); background: var(--secondary) }
.decision.is-made { background: var(--primary); color: var(--primary-foreground) }
.decision h2 { font-size: 2rem; line-height: 1.2 }
.decision > * { margin: 0 }
