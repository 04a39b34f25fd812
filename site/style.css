@import "stet/look";

/* The build works out the page's colors from this one, which is a sea chart's deep blue. */
@palette { color: #14608f; gray: cool }

:root { --radius: 0.5rem; --font-heading: "Iowan Old Style", Charter, Georgia, serif }

/* Signing in */
.sign-in { width: min(26rem, 100% - 2rem); margin: 12vh auto 0 }
.sign-in hgroup svg { width: 2.5rem; height: 2.5rem; color: var(--primary-text) }
.signed-out { visibility: hidden }
.sign-in-again { width: 28rem; border: 0; background: none; box-shadow: none }
.sign-in-again[open] { display: grid; gap: 1rem }
.sign-in-again > .row { order: -1 }
.sign-in-again > .sign-in { width: 100%; margin: 0 }
.sign-in-again::backdrop { background: var(--background) }
fieldset[name=code] { display: contents }

/* The bar */
.me { display: flex; align-items: center; gap: 0.5rem; color: inherit; text-decoration: none; line-height: 1.2 }
.me small { display: block; color: var(--muted-foreground) }

/* Forms */
.field { display: grid; gap: 0.25rem }
input.depth { max-width: 8rem }

.channel-tree { max-height: 70vh }
