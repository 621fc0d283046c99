@import "stet/look";

/* Athenian pottery: terracotta on warm gray. */
@palette { color: #a8461f; gray: warm }

:root {
  --font-size: 15px;
  --font-heading: "Iowan Old Style", Charter, "Palatino Linotype", Georgia, "Liberation Serif", serif;
}

h1 { font-size: clamp(1.7rem, 3vw, 2.2rem); overflow-wrap: anywhere }
h2, h3 { font-family: var(--font-heading); overflow-wrap: anywhere }
h2 { font-size: 1.35rem }

blockquote {
  margin: 0.25rem 0 0;
  padding-inline-start: 0.9rem;
  border-inline-start: 3px solid var(--accent);
  color: var(--foreground);
  font: italic 1.1rem / 1.4 var(--font-heading);
}

.brand { font-family: var(--font-heading); font-size: 1.25rem }
.account-link { display: flex; align-items: center; gap: 0.5rem; color: inherit; text-decoration: none }
.columns.top { align-items: start }
.prose { white-space: pre-line; overflow-wrap: anywhere }
.group-student { --group: light-dark(#c4572b, #f0875a) }
.group-teacher { --group: light-dark(#27618f, #6fb0e3) }
.group-staff { --group: light-dark(#6b7d22, #b4c95f) }

.eyebrow { display: flex; align-items: center; gap: 0.4rem; font-size: 0.8rem; font-weight: 600; letter-spacing: 0.06em; text-transform: uppercase }
.own-part { --gap: 0.75rem; border-color: var(--ring); background: color-mix(in oklab, var(--selected) 55%, var(--card)) }
.terms { max-width: 48rem }
.question { display: grid; grid-template-columns: minmax(0, 1fr) 22rem; gap: 2rem; align-items: start; margin-top: 2rem }
.question > .stack > h2 { margin-block: 1rem -0.5rem }
.question > .stack > h2:first-child { margin-top: 0 }

@media (max-width: 56rem) {
  .question { grid-template-columns: minmax(0, 1fr) }
}

.short { max-width: 36rem }

.sign-in { width: 100%; max-width: 24rem; margin-inline: auto }
.signed-out { visibility: hidden }
.sign-in-again { width: 26rem; border: 0; background: none; box-shadow: none }
.sign-in-again[open] { display: grid; gap: 1rem }
.sign-in-again > .row { order: -1 }
.sign-in-again::backdrop { background: var(--background) }
fieldset[name=code] { display: contents }
