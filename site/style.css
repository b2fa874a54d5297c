@import "stet/look";

/* Fired clay on warm paper. The type is a little larger than usual, for tired eyes. */
@palette { color: #a14a2f; gray: warm }

:root {
  --font-size: 16px;
  --font-heading: "Iowan Old Style", "Palatino Linotype", Palatino, Georgia, "Liberation Serif", serif;
  --radius: 10px;
}

h1 { font-size: 2.1rem; font-weight: 500 }
h2 { font-size: 1.45rem; font-weight: 500 }
h3 { font-size: 1.2rem; font-weight: 600 }
.brand { font-family: var(--font-heading); font-size: 1.25rem }
.brand svg { color: var(--primary-text) }
.account-link { text-decoration: none }
.porch .brand { display: flex; align-items: center; gap: .5rem; color: inherit; text-decoration: none }
.piece-title { font-family: var(--font-heading); font-size: 1.15rem }

/* Forms */
.measure { max-width: 40rem }
.field { display: grid; gap: .35rem }
.field > small:not(.field-error) { color: var(--muted-foreground) }
.pair { display: grid; grid-template-columns: repeat(auto-fit, minmax(min(12rem, 100%), 1fr)); gap: 1rem }

/* Signing in */
.sign-in { width: 100%; max-width: 24rem; margin-inline: auto }
.signed-out { visibility: hidden }
.sign-in-again { width: 26rem; border: 0; background: none; box-shadow: none }
.sign-in-again[open] { display: grid; gap: 1rem }
.sign-in-again > .row { order: -1 }
.sign-in-again::backdrop { background: var(--background) }
fieldset[name=code] { display: contents }
