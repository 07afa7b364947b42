@import "stet/look";

/* The build works out the page's colors from this one. */
@palette { color: #7a4522; gray: warm }

.sign-in { width: 100%; max-width: 24rem; margin-inline: auto }
.signed-out { visibility: hidden }
.sign-in-again { width: 26rem; border: 0; background: none; box-shadow: none }
.sign-in-again[open] { display: grid; gap: 1rem }
.sign-in-again > .row { order: -1 }
.sign-in-again::backdrop { background: var(--background) }
fieldset[name=code] { display: contents }

:root { --font-heading: "Iowan Old Style", "Palatino Linotype", Palatino, Georgia, serif; --radius: 6px; --font-size: 15px }

.welcome { display: grid; gap: 1.5rem 4rem; align-content: center; align-items: center; max-width: 64rem; min-height: 100dvh; margin-inline: auto; padding: 1.5rem }
.welcome h1 { font-size: clamp(2rem, 4vw, 2.75rem) }
.welcome > div > p { font-size: 1.125rem; color: var(--muted-foreground) }
@media (min-width: 52rem) { .welcome { grid-template-columns: 1fr 22rem } }

.account-link { color: inherit; text-decoration: none }

/* Fields that sit side by side, and wrap on a phone. */
.fields { display: grid; grid-template-columns: repeat(auto-fit, minmax(6.5rem, 1fr)); gap: 0.75rem; align-items: start }
dialog:has(.fields) { width: 36rem }

.cards { display: grid; grid-template-columns: repeat(auto-fill, minmax(min(18rem, 100%), 1fr)); gap: 1rem; padding: 0; list-style: none }

.note { max-width: 46rem; white-space: pre-line; overflow-wrap: anywhere; border-inline-start: 3px solid var(--border); padding-inline-start: 0.75rem }
.fields > button { margin-top: 1.75rem }
form.card:has(.fields) { max-width: none }
small.danger { color: var(--destructive); font-weight: 600 }

/* A card's link covers all of it. */
.top-card { position: relative; display: flex; flex-direction: column; gap: 0.25rem }
.top-card > *, .set-details > * { margin-block: 0; overflow-wrap: anywhere }
.top-card:hover { border-color: var(--primary) }
.top-card a { color: inherit; text-decoration: none }
.top-card a::after { content: ""; position: absolute; inset: 0 }
.top-card .row { margin-top: auto; padding-top: 0.5rem }

.facts { --gap: 0.25rem 1.5rem }

.saving { display: block; color: var(--muted-foreground) }

.set-planks { display: grid; gap: 1rem 2rem; align-items: start }
@media print, (min-width: 52rem) { .set-planks { grid-template-columns: 3fr 2fr } }

/* Choosing planks. The list comes first, so that a tick never moves it. A long one scrolls, which
   keeps the drawing near. */
.chooser { display: grid; gap: 1rem 2rem; align-items: start }
.chooser .set-planks { grid-template-columns: 1fr }
@media (min-width: 52rem) { .chooser { grid-template-columns: 2fr 3fr } }
.offers { min-width: 0 }
.offers > div { max-height: 55dvh; overflow-y: auto; border: 1px solid var(--border); border-radius: var(--radius) }
.offers label { display: grid; grid-template-columns: auto 1fr auto; gap: 0.75rem; align-content: center; align-items: center; min-height: 3rem; padding: 0.25rem 0.75rem }
.offers label + label { border-top: 1px solid var(--border) }
.offers label:has(:checked) { background: var(--muted) }
.offers label:has(:disabled) { color: var(--muted-foreground) }
.offers small, .choice-summary small { display: block }

/* The look's bars are its header, of 3.25rem, and on a phone the nav that this has to stay above. */
.choice-bar { position: sticky; bottom: calc(var(--look-bars) - 3.25rem); padding-block: 0.5rem; border-top: 1px solid var(--border); background: var(--background) }
.choice-notes { max-height: 25dvh; overflow-y: auto }
.choice-notes .alert { margin-block: 0 0.5rem; padding-block: 0.4rem }
.choice-summary { flex: 1 }

/* As a box of its own, it can't be turned around by a direction mark in the name before it. */
.sawyer-email { display: inline-block; overflow-wrap: anywhere }

.plank-buttons { display: flex; gap: 0.25rem; justify-content: end }
.plank-buttons > button { margin-inline: 0 }

/* Pricing by the board foot. Only the planks scroll, so the totals and the buttons stay in view. */
.reprice { width: 30rem }
.price-table { max-height: max(8rem, 100dvh - 21rem) }
.price-table td:first-child { white-space: normal }
.price-table .badge { margin-inline: 0 }
.price-totals { display: flex; justify-content: space-between; gap: 1rem; margin: 0 }
.price-totals dd { margin: 0; font-size: 1.125rem; font-weight: 600 }
.price-totals > :last-child { text-align: end }

.correction { display: grid; gap: 0.25rem }
.correction > p { margin: 0 }

.parties > div { display: grid; align-content: start }

@media print { .shell > header, main header button, .set-details button { display: none } }
