@import "stet/look";

/* The colors are a ginger cat's. */
@palette { color: #b4531f; gray: warm }

.sign-in { width: 100%; max-width: 24rem; margin-inline: auto }
.signed-out { visibility: hidden }
.sign-in-again { width: 26rem; border: 0; background: none; box-shadow: none }
.sign-in-again[open] { display: grid; gap: 1rem }
.sign-in-again > .row { order: -1 }
.sign-in-again::backdrop { background: var(--background) }
fieldset[name=code] { display: contents }
.slim { max-width: 28rem }
.pair { display: grid; gap: 1rem; grid-template-columns: repeat(auto-fit, minmax(min(13rem, 45%), 1fr)) }
.trip-form > section { margin: 0 }
.trip-form textarea { width: 100%; max-width: none }
.trip-form { width: 100%; max-width: 38rem; margin-inline: auto }

:root { --font-heading: "Iowan Old Style", "Palatino Linotype", Palatino, Georgia, serif; --radius: .625rem }

.cat-mark { display: grid; place-items: center; flex: none; width: 3.25rem; height: 3.25rem; border-radius: 50%; background: color-mix(in oklab, var(--primary) 14%, transparent); color: var(--primary-text) }
.cat-mark svg { width: 1.75rem; height: 1.75rem }
.card.stack { gap: .75rem }
.card > h2 { display: flex; gap: .5rem; align-items: center }
.card > h2 svg { color: var(--primary-text) }

/* Text that someone typed keeps its lines. */
.typed { white-space: pre-wrap; overflow-wrap: anywhere }

/* The card at the top of a trip, which says what to do next. */
.panel { border-color: color-mix(in oklab, var(--primary) 45%, var(--border)) }

/* "Called off", or "Too soon" or "Too late" with the hours when the visit is due. */
.mark { display: flex; flex-wrap: wrap; gap: .125rem .375rem; align-items: center; font-size: .875rem }
.stay-away { font-size: .875rem }
