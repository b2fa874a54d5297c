@import "stet/look";

/* Fired clay on warm paper. The type is a little larger than usual, for tired eyes. */
@palette { color: #a14a2f; gray: warm }

:root {
  --font-size: 16px;
  --font-heading: "Iowan Old Style", "Palatino Linotype", Palatino, Georgia, "Liberation Serif", serif;
  --spacing: 4.75px;
  --radius: 10px;
}

h1, h2, h3 { font-family: var(--font-heading) }
h1 { font-size: 2.1rem; font-weight: 500 }
h2 { font-size: 1.45rem; font-weight: 500 }
h3 { font-size: 1.3rem; font-weight: 500 }
.brand { font-family: var(--font-heading); font-size: 1.25rem }
.account-link { text-decoration: none }
:is(.porch, .welcome) .brand { display: flex; align-items: center; gap: .5rem; color: inherit; text-decoration: none }
.piece-title { font-family: var(--font-heading); font-size: 1.15rem }

.person small { display: block; color: var(--muted-foreground); font-weight: 400 }
.two-columns { display: grid; grid-template-columns: repeat(auto-fit, minmax(min(24rem, 100%), 1fr)); gap: 1.5rem; align-items: start }

/* The top bar. It grows if it has to, as with a wider font, and on a tablet a therapist's links get a row of their own. */
.shell > header { flex-wrap: wrap; row-gap: 0; height: auto; min-height: 3.625rem }
.shell .brand { white-space: nowrap }
@media (max-width: 48rem) {
  .shell > header { min-height: 3.25rem }
}
@media (max-width: 24rem) {
  .shell > header { column-gap: .5rem }
  .shell .brand { gap: .4rem; font-size: 1.05rem }
  .shell > header > .row { gap: 0 }
}
@media (48rem < width <= 72rem) {
  .many-links > header { padding-block: .5rem; row-gap: .25rem }
  .many-links > header > nav { order: 1; flex: 1 0 100%; flex-wrap: wrap }
}

/* Forms */
.measure { max-width: 40rem }
.field { display: grid; gap: .35rem }
.field input { width: 100% }
.field > small:not(.field-error) { color: var(--muted-foreground) }
.pair, .reach { display: grid; grid-template-columns: repeat(auto-fit, minmax(min(12rem, 100%), 1fr)); gap: 1rem }

/* Pieces */
.artwork {
  position: relative;
  display: grid;
  place-items: center;
  aspect-ratio: 4 / 3;
  overflow: hidden;
  border-radius: var(--radius);
  background:
    radial-gradient(60% 70% at 22% 28%, color-mix(in oklch, currentColor 70%, transparent), transparent),
    radial-gradient(55% 65% at 80% 78%, oklch(from currentColor l c calc(h + 60) / .6), transparent),
    color-mix(in oklab, currentColor 20%, var(--card));
}
.artwork svg { width: 24%; height: auto; stroke-width: 1; color: var(--foreground); opacity: .55 }
.artwork img { position: absolute; inset: 0; width: 100%; height: 100%; object-fit: cover }
.close-up img { width: 40rem; max-width: 100%; min-height: 8rem; object-fit: contain }
.close-up { overflow: hidden; border-radius: var(--radius) }

.gallery { display: grid; grid-template-columns: repeat(auto-fill, minmax(min(17rem, 100%), 1fr)); gap: 1.5rem; padding: 0; list-style: none }
.piece-card { position: relative; display: flex; flex-direction: column; margin: 0; overflow: hidden; border: 1px solid var(--border); border-radius: var(--radius); background: var(--card) }
.piece-card:hover, .piece-card:focus-within { border-color: var(--primary); box-shadow: 0 6px 20px #0002 }
.piece-card .artwork { border-radius: 0 }
.piece-card > div:last-child { display: flex; flex: 1; flex-direction: column; align-items: start; gap: .5rem; padding: 1rem 1.1rem 1.2rem; overflow-wrap: anywhere }
.piece-card p:not(.alert) { flex: 1; color: var(--muted-foreground) }
.piece-card h3 a { color: inherit; text-decoration: none }
.piece-card h3 a::after { content: ""; position: absolute; inset: 0 }

.back { display: inline-flex; align-items: center; gap: .35rem; text-decoration: none }
.piece-page { display: grid; gap: 2rem 3rem; align-items: start; overflow-wrap: anywhere }
.piece-page > aside { --gap: .75rem }
.roomy { gap: 1.75rem }
.with-icon { display: flex; gap: .6rem }
.with-icon svg { flex: none; margin-top: .2em; color: var(--primary-text) }
.note { padding-inline-start: .75rem; border-inline-start: 3px solid var(--border); font-style: italic; white-space: pre-line }
.description { white-space: pre-line }
@media (min-width: 52rem) {
  .piece-page { grid-template-columns: minmax(0, 2fr) minmax(0, 3fr) }
}

/* A maker's message */
.letter {
  margin: 0;
  border: 1px solid light-dark(#e6d9c3, #4a4036);
  border-radius: var(--radius);
  background: light-dark(#fffaf0, #27221d);
  color: var(--foreground);
  font: 1.25rem / 1.65 var(--font-heading);
  white-space: pre-wrap;
}
blockquote.letter { padding: clamp(1.25rem, 4vw, 2.5rem); box-shadow: 0 2px 14px #0001 }
textarea.letter { min-height: 9rem; padding: .9rem 1.1rem; border-color: var(--input) }

/* A maker's wishes */
.step { display: grid; gap: 1rem }
.step > legend { float: left; margin: 0; padding: 0; font: 500 1.45rem var(--font-heading) }
.new-name { display: grid; gap: .6rem; padding: 1rem 1.1rem; border: 1px solid var(--primary); border-radius: var(--radius) }
.new-name > legend { float: left; margin: 0; padding: 0 }
.option small { display: block; color: var(--muted-foreground) }
.outcome { display: grid; gap: .4rem; padding: 1.1rem 1.4rem; border-radius: var(--radius); background: color-mix(in oklab, var(--primary) 9%, var(--background)) }
.outcome h2 { font-size: 1.2rem; font-weight: 600 }
.envelopes li { flex-wrap: wrap }
.envelopes li > div { display: grid; gap: .35rem; min-width: min(14rem, 100%) }
.mark { font-weight: 600; letter-spacing: .08em; white-space: nowrap }
.sheet { overflow-wrap: anywhere }

/* The therapist's day */
.to-contact li { flex-wrap: wrap; align-items: start; overflow-wrap: anywhere }
.to-contact li > div { display: grid; gap: .25rem; min-width: min(16rem, 100%) }
.to-contact button { max-width: 100%; white-space: normal }
.contact { display: grid; grid-template-columns: auto minmax(0, 1fr); gap: .15rem .75rem; margin: 0 }
.contact:empty { display: none }
.contact dt { color: var(--muted-foreground); font-weight: 400 }
.contact :is(dt, dd) { margin: 0; white-space: pre-line }
.found td { overflow-wrap: anywhere }
.found .post { white-space: pre-line }
.stats { margin-bottom: .75rem }
.task h3 { margin-block: .5rem .25rem; color: var(--muted-foreground); font: 600 .8rem var(--font-sans); letter-spacing: .06em; text-transform: uppercase }
.piece-row { display: grid; grid-template-columns: 3.75rem minmax(0, 1fr) auto; align-items: start; gap: .5rem 1rem; overflow-wrap: anywhere }
.piece-row .artwork { aspect-ratio: 1 }
.piece-row .artwork svg { width: 45%; stroke-width: 1.5 }
.times li { flex-wrap: wrap }
.times li > div { min-width: 12rem }
.piece-row small { display: block; white-space: normal; color: var(--muted-foreground) }
.piece-row p { margin-top: .25rem }
a.piece-title { color: inherit; text-decoration: none }
a.piece-title:hover { text-decoration: underline }
@media (max-width: 30rem) {
  .piece-row { grid-template-columns: 3.75rem minmax(0, 1fr) }
  .piece-row > button { grid-column: 2; justify-self: start }
}

/* Signing in */
.welcome { display: grid; grid-template-columns: repeat(auto-fit, minmax(min(22rem, 100%), 1fr)); gap: 2rem 4rem; align-content: center; align-items: center; max-width: 66rem; min-height: 100dvh; margin-inline: auto; padding: 2rem 1.25rem }
.welcome h1 { font-size: clamp(2rem, 5vw, 3.1rem); line-height: 1.1 }
.lead { color: var(--muted-foreground); font-size: 1.15rem }
.shelf { display: grid; grid-template-columns: repeat(3, 1fr); gap: 1rem }
.shelf .artwork { aspect-ratio: 1 }
.shelf .artwork svg { width: 36% }
.sign-in { width: 100%; max-width: 24rem; margin-inline: auto }
.signed-out { visibility: hidden }
.sign-in-again { width: 26rem; border: 0; background: none; box-shadow: none }
.sign-in-again[open] { display: grid; gap: 1rem }
.sign-in-again > .row { order: -1 }
.sign-in-again::backdrop { background: var(--background) }
fieldset[name=code] { display: contents }

/* Paper. A notice may quote unsaved words. */
.screen-only:empty { display: none }
@media print {
  .screen-only, #notices, .back, .shell > header .row, .close-up button { display: none }
  .close-up { max-width: 10cm }
}
