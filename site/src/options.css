.option { display: grid; grid-template-columns: auto minmax(0, 1fr); gap: 1rem; align-items: start }
.option .stack { --gap: 0.5rem }
.option h3 { font-size: 1.15rem; line-height: 2rem }
.letter { display: grid; place-items: center; width: 2rem; height: 2rem; border-radius: 50%; background: var(--secondary); font-weight: 600 }
