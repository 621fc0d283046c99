@import "stet/look";

/* Athenian pottery: terracotta on warm gray. */
@palette { color: #a8461f; gray: warm }

:root {
  --font-size: 15px;
  --font-heading: "Iowan Old Style", Charter, "Palatino Linotype", Georgia, "Liberation Serif", serif;
}

.brand { font-family: var(--font-heading); font-size: 1.25rem }
.brand svg { color: var(--primary-text) }
.account-link { display: flex; align-items: center; gap: 0.5rem; color: inherit; text-decoration: none }
.columns.top { align-items: start }
.prose { white-space: pre-line; overflow-wrap: anywhere }
.group-student { --group: light-dark(#c4572b, #f0875a) }
.group-teacher { --group: light-dark(#27618f, #6fb0e3) }
.group-staff { --group: light-dark(#6b7d22, #b4c95f) }

.eyebrow { display: flex; align-items: center; gap: 0.4rem; font-size: 0.8rem; font-weight: 600; letter-spacing: 0.06em; text-transform: uppercase }
.own-part { border-color: var(--ring); background: var(--selected) }
.terms { max-width: 48rem }
.question { display: grid; grid-template-columns: minmax(0, 1fr) 22rem; gap: 2rem; align-items: start }

@media (max-width: 56rem) {
  .question { grid-template-columns: minmax(0, 1fr) }
}

.short { max-width: 36rem }

.sign-in { width: 100%; max-width: 24rem; margin-inline: auto }
.signed-out { visibility: hidden }
.sign-in-again { width: 26rem; border: 0; background: none; box-shadow: none }
.sign-in-again[open] { display: grid; gap: 1rem }
.sign-in-again > .row { order: -1 }
.sign-in-again::backdrop { background: var(--background) }
fieldset[name=code] { display: contents }
