@import "stet/look";

/* The build works out the page's colors from this one, which is the blue of a fountain pen. */
@palette { color: #27457e; gray: warm }

:root { --font-heading: "Iowan Old Style", Charter, "Palatino Linotype", Georgia, "Times New Roman", serif }

.brand { font-family: var(--font-heading) }
.account-link { display: flex; align-items: center; gap: .5rem; color: inherit; text-decoration: none }
.seat-choices { display: grid; grid-template-columns: repeat(auto-fill, minmax(11rem, 1fr)); gap: .5rem }
.seat-choices > p { grid-column: 1 / -1; font-size: .875rem }
textarea { min-height: 6rem }

/* Each status sets a color for text and lines, and a paler one to go behind them. */
.is-standing { --tone: light-dark(#17694a, #6fd3a6) }
.is-defeated { --tone: light-dark(#a8372d, #f19a8f) }
.is-undecided { --tone: light-dark(#8a5a00, #ecc063) }
.is-withdrawn { --tone: var(--muted-foreground) }
.is-standing, .is-defeated, .is-undecided, .is-withdrawn { --wash: color-mix(in oklab, var(--tone) 9%, var(--card)) }
.badge.label { color: var(--tone); background: var(--wash); border-color: transparent }
.mark { display: inline-flex; flex: none; color: var(--tone) }

/* A debate */
main.debate { max-width: 90rem; gap: 1.25rem }
.reading { max-width: 50rem; width: 100%; margin-inline: auto }
.prose { white-space: pre-wrap; overflow-wrap: anywhere }
.search { flex: 1 1 10rem; width: auto }
.filters { max-width: 100%; overflow-x: auto }

.verdict { display: flex; flex-wrap: wrap; align-items: center; gap: .75rem 1rem; padding: .875rem 1.25rem; border-radius: var(--radius); background: var(--wash) }
.verdict > .mark svg { width: 2rem; height: 2rem }
.verdict > [role=status] { flex: 1 1 14rem }
.verdict p { margin: 0 }
.verdict h2 { margin: 0; font: 600 1.375rem/1.3 var(--font-heading); color: var(--tone) }
.verdict dl { display: flex; gap: 1.75rem; margin: 0 }
.verdict dl > div { display: flex; flex-direction: column-reverse; text-align: center }
.verdict dt { font-size: .8125rem; color: var(--muted-foreground) }
.verdict dd { margin: 0; font-size: 1.375rem; font-weight: 600; line-height: 1.2; color: var(--tone) }

/* A point */
.point { display: grid; grid-template-columns: minmax(0, 1fr); gap: .5rem; padding: 1rem 1.25rem; border-inline-start: 4px solid var(--tone) }
.point > * { margin: 0 }
.point > header { display: flex; flex-wrap: wrap; align-items: center; gap: .25rem .5rem; font-size: .875rem }
.point > header .badge { margin-inline-start: auto }
.point h3 { font: 600 1.25rem/1.25 var(--font-heading); overflow-wrap: anywhere }
.point.is-withdrawn h3 { text-decoration: line-through; color: var(--muted-foreground) }
.point h4, .preview h4 { margin: .25rem 0 0; font: 600 .75rem var(--font-sans); letter-spacing: .04em; text-transform: uppercase; color: var(--muted-foreground) }
.reason { font-size: .875rem; font-weight: 500; color: var(--tone) }

.links { display: grid; grid-template-columns: minmax(0, 1fr); gap: .25rem; margin: 0; padding: 0; list-style: none }
.links > li { display: flex; align-items: center; gap: .5rem; margin: 0 }
.point-link { display: flex; flex: 1; gap: .5rem; min-width: 0; font-size: .9375rem; color: inherit; text-decoration: none; overflow-wrap: anywhere }
.point-link:hover .words { text-decoration: underline }
.point-link .mark { margin-top: .2em; align-self: start }
.point-link small { margin-inline-start: .25rem; white-space: nowrap; color: var(--muted-foreground) }

.point > footer { margin-top: .25rem }

/* Making a move */
.wide-dialog { width: 38rem; overflow-wrap: anywhere }
.wide-dialog footer > small { flex: 1 1 12rem; align-self: center }
.field { display: grid; gap: .375rem }
.preview { display: grid; gap: .375rem; padding: .5rem .875rem .75rem; border-radius: var(--radius); background: var(--muted) }
.preview p { margin: 0 }
.preview li > span { flex: none; font-weight: 500 }
.preview small { overflow: hidden; white-space: nowrap; text-overflow: ellipsis; color: var(--muted-foreground) }

/* Signing in */
.welcome { display: grid; gap: 3rem; align-items: center; max-width: 58rem; min-height: 100dvh; margin-inline: auto; padding: 2rem 1.25rem; align-content: center }
.welcome hgroup h1 { font-size: 2.5rem; line-height: 1.1 }
.welcome hgroup p { margin-top: 1rem; font-size: 1.125rem }
.welcome hgroup svg { width: 2.75rem; height: 2.75rem; margin-bottom: 1rem; color: var(--primary-text) }
@media (min-width: 48rem) { .welcome { grid-template-columns: 1fr 24rem } }
.sign-in { width: 100%; max-width: 24rem; margin-inline: auto }
.signed-out { visibility: hidden }
.sign-in-again { width: 26rem; border: 0; background: none; box-shadow: none }
.sign-in-again[open] { display: grid; gap: 1rem }
.sign-in-again > .row { order: -1 }
.sign-in-again::backdrop { background: var(--background) }
fieldset[name=code] { display: contents }
