.introduction { display: grid; gap: 2rem; padding-block: 1rem }
.introduction h1 { max-width: 46rem; font-size: clamp(1.9rem, 4.5vw, 3rem); line-height: 1.1 }
.introduction ol { display: grid; grid-template-columns: repeat(auto-fit, minmax(15rem, 1fr)); gap: 1rem 2rem; padding: 0; list-style: none }
.introduction li { display: grid; grid-template-columns: auto 1fr; gap: 0.2rem 0.75rem; align-content: start; margin: 0; color: var(--muted-foreground) }
.introduction li :global(svg) { grid-row: span 2; width: 1.6rem; height: 1.6rem; color: var(--primary-text) }
.introduction strong { color: var(--foreground) }

.cards { display: grid; grid-template-columns: repeat(auto-fill, minmax(min(100%, 26rem), 1fr)); gap: 1rem }
