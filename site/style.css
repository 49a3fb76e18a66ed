@import "stet/look";

/* The build works out the page's colors from this one, which is the blue of a fountain pen. */
@palette { color: #27457e; gray: warm }

:root { --font-heading: "Iowan Old Style", Charter, "Palatino Linotype", Georgia, serif }

.brand { font-family: var(--font-heading) }
.account-link { display: flex; align-items: center; gap: .5rem; color: inherit; text-decoration: none }
.seat-choices { display: grid; grid-template-columns: repeat(auto-fill, minmax(11rem, 1fr)); gap: .5rem }
.seat-choices > p { grid-column: 1 / -1; font-size: .875rem }
textarea { min-height: 6rem }

/* Signing in */
.welcome { display: grid; gap: 3rem; align-items: center; max-width: 58rem; min-height: 100dvh; margin-inline: auto; padding: 2rem 1.25rem; align-content: center }
.welcome hgroup h1 { font-size: 2.5rem; line-height: 1.1 }
.welcome hgroup p { margin-top: 1rem; font-size: 1.125rem }
.welcome hgroup svg { width: 2.75rem; height: 2.75rem; margin-bottom: 1rem; color: var(--primary-text) }
@media (min-width: 48rem) { .welcome { grid-template-columns: 1fr 24rem } }
.sign-in { width: 100%; max-width: 24rem; margin-inline: auto }
.signed-out { visibility: hidden }
.sign-in-again { width: 26rem; border: 0; background: none; box-shadow: none }
.sign-in-again[open] { display: grid; gap: 1rem }
.sign-in-again > .row { order: -1 }
.sign-in-again::backdrop { background: var(--background) }
fieldset[name=code] { display: contents }
