@import "stet/look";

/* The build works out the page's colors from this one, which is the blue of a fountain pen. */
@palette { color: #27457e; gray: warm }

:root { --font-heading: "Iowan Old Style", Charter, "Palatino Linotype", Georgia, "Times New Roman", serif }

.shell > header { padding-inline: max(1rem, 50vw - 42.5rem) }
@media (min-width: 48rem) { .shell > header { padding-inline: max(2.5rem, 50vw - 42.5rem) } }
.brand { font-family: var(--font-heading) }
.account-link { display: flex; align-items: center; gap: .5rem; color: inherit; text-decoration: none }
.seat-choices { display: grid; grid-template-columns: repeat(auto-fill, minmax(min(14rem, 100%), 1fr)); gap: .5rem; overflow-wrap: anywhere }
.seat-choices small { display: block }
.seat-choices > p { grid-column: 1 / -1; font-size: .875rem }
main.narrow > form.card { max-width: none }
.list > li { align-items: center; column-gap: .75rem }
textarea { min-height: 6rem }

/* Each status sets a color for text and lines, and a paler one to go behind them. */
.is-standing { --tone: light-dark(#17694a, #6fd3a6); --wash: light-dark(#e6f4ec, #152a22) }
.is-defeated { --tone: light-dark(#a8372d, #f19a8f); --wash: light-dark(#fbecea, #301b19) }
.is-undecided { --tone: light-dark(#855800, #ecc063); --wash: light-dark(#fdf4d7, #2d2510) }
.is-withdrawn { --tone: var(--muted-foreground); --wash: var(--muted) }
.badge.label { color: var(--tone); background: var(--wash); border-color: transparent }
.reply-state { color: var(--foreground); background: var(--card); border: 1px solid var(--muted-foreground) }
.reply-state.is-settled { color: var(--muted-foreground); background: var(--muted); border-color: var(--border) }
.reply-state.is-contested { color: var(--primary-foreground); background: var(--primary); border-color: var(--primary) }
.reply-state:is(.is-awaiting, .is-no_reply) { border-style: dashed }
.mark { display: inline-flex; flex: none; color: var(--tone) }

/* The list of debates */
main.debates { max-width: 90rem }
.debates h2 { font: 600 1.375rem/1.25 var(--font-heading) }
.open-debates { display: grid; grid-template-columns: repeat(auto-fill, minmax(min(20rem, 100%), 1fr)); gap: 1rem; padding: 0; list-style: none }
.open-debates > li { position: relative; display: flex; flex-direction: column; gap: .625rem; margin: 0; overflow-wrap: anywhere }
.open-debates > li:hover { border-color: var(--primary-text) }
.open-debates > li > * { margin: 0 }
.open-debates h2 a { color: inherit; text-decoration: none }
.open-debates h2 a::after { content: ""; position: absolute; inset: 0 }
.meets, .state, .todo { display: flex; align-items: center; gap: .5rem }
.meets { font-size: .8125rem }
.meets:not(.danger), .terms { color: var(--muted-foreground) }
.terms b { font-weight: 500; color: var(--foreground) }
.state { padding: .5rem .75rem; border-radius: var(--radius); font-weight: 600; color: var(--tone); background: var(--wash) }
.todo { position: relative; align-self: start; padding-inline: .75rem; font-weight: 500 }

/* A debate */
main.debate { max-width: 90rem; gap: 1.25rem }
.debate :is(hgroup, .muted, .notice, .timeline) { overflow-wrap: anywhere }
.reading { max-width: 50rem; width: 100%; margin-inline: auto }
.prose { white-space: pre-wrap; overflow-wrap: anywhere }
.search { flex: 1 1 10rem; width: auto }
.filters { max-width: 100%; overflow-x: auto }

.notice { display: flex; gap: .75rem; margin: 0 0 .75rem; padding: .75rem 1.25rem; border: 1px solid var(--border); border-radius: var(--radius); background: var(--card) }
.notice > svg { flex: none; margin-top: .2em }
.notice p { margin: .25rem 0 0 }

.verdict { display: flex; flex-wrap: wrap; align-items: center; gap: .75rem 1rem; padding: .875rem 1.25rem; border-radius: var(--radius); background: var(--wash) }
.verdict > .mark svg { width: 2rem; height: 2rem }
.verdict > [role=status] { flex: 1 1 14rem }
.verdict p { margin: 0 }
.reply-counts { font-weight: 500 }
.verdict h2 { margin: 0; font: 600 1.375rem/1.3 var(--font-heading); color: var(--tone) }
.verdict figure { margin: 0 }
.verdict figcaption { margin: 0 0 .125rem; font-size: .8125rem; text-align: center; color: var(--muted-foreground) }
.verdict dl { display: flex; justify-content: space-around; gap: 1.75rem; margin: 0 }
.verdict dl > div { display: flex; flex-direction: column-reverse; text-align: center }
.verdict dt { font-size: .8125rem; color: var(--muted-foreground) }
.verdict dd { margin: 0; font-size: 1.375rem; font-weight: 600; line-height: 1.2; color: var(--tone) }

/* A point */
.point { display: grid; grid-template-columns: minmax(0, 1fr); gap: .5rem; padding: 1rem 1.25rem; border-inline-start: 4px solid var(--tone) }
.point > * { margin: 0 }
.point > header { display: flex; flex-wrap: wrap; align-items: center; gap: .25rem .5rem; font-size: .875rem }
.point > header .badge.label { margin-inline-start: auto }
.point h3 { font: 600 1.25rem/1.25 var(--font-heading); overflow-wrap: anywhere }
.point.is-withdrawn h3 { text-decoration: line-through; color: var(--muted-foreground) }
.point h4, .inset h4 { margin: .25rem 0 0; font: 600 .75rem var(--font-sans); letter-spacing: .04em; text-transform: uppercase; color: var(--muted-foreground) }
.reason { font-size: .875rem; font-weight: 500; color: var(--tone) }
.reply { font-size: .9375rem; font-weight: 500; overflow-wrap: anywhere }
/* A reason or a headline that runs on is indented, so that it can't pass for the start of a move. */
.reply, .all-moves li, .moves button > span { padding-inline-start: 1rem; text-indent: -1rem }
.all-moves .badge { text-indent: 0 }

.links { display: grid; grid-template-columns: minmax(0, 1fr); gap: .25rem; margin: 0; padding: 0; list-style: none }
.links > li { display: flex; align-items: center; gap: .5rem; margin: 0 }
.point-link { display: flex; flex: 1; gap: .5rem; min-width: 0; font-size: .9375rem; color: inherit; text-decoration: none; overflow-wrap: anywhere }
.point-link:hover .words { text-decoration: underline }
.point-link .mark { margin-top: .2em; align-self: start }

/* Typed text can't draw a box, or reach into the indent. Both are printed, as a background isn't. */
.words { display: block; min-width: 0; padding-inline-start: 1rem; overflow-wrap: anywhere }
.signature { display: inline-block; margin-inline: -1rem .125rem; padding-inline: .375rem; border: 1px solid var(--muted-foreground); border-radius: .25rem; font-size: .8125rem; line-height: 1.35; background: var(--card) }

.point > footer { margin-top: .25rem }

/* The diagram */
.explorer { display: grid; grid-template-columns: minmax(0, 1fr); gap: 1rem; align-items: start }
@media (min-width: 60rem) {
  .explorer { grid-template-columns: minmax(0, 1fr) 22rem }
  /* Below the proposal is always empty, and unlike the bottom corner it's in view in a tall diagram. */
  .diagram .zoomable-buttons { inset: 9.5rem auto auto 1rem; flex-direction: column }
  #way-back { display: none }
  .explorer > .card { position: sticky; top: 4.5rem; max-height: calc(100dvh - 5.5rem); overflow-y: auto }
}
/* This leaves room to bring the card to the top, where a diagram that grows doesn't push it away. */
@media screen and (width < 60rem) { .explorer:has(> #way-back) { grid-template-rows: auto auto minmax(calc(100dvh - 8rem), auto) } }
#way-back { justify-self: start; margin-bottom: -.5rem }
/* What's scrolled to has to clear the bars, and a headline brings its point's number with it. */
#way-back, .node { scroll-margin-block: 4.5rem }
.explorer h3 { scroll-margin-block: 8rem 1rem }
.explorer .point > header .muted { order: 1; flex-basis: 100% }
.diagram { margin: 0; overflow: hidden; border: 1px solid var(--border); border-radius: var(--radius); background: var(--card) }
.narrowing { --gap: .25rem; min-height: 2.75rem; padding: .25rem .5rem .25rem 1rem; border-bottom: 1px solid var(--border); font-size: .8125rem }
.narrowing > span { margin-inline-end: auto }
.diagram .picture { display: block; width: 100%; height: auto }
.diagram foreignObject { overflow: visible }
.diagram figcaption { display: flex; flex-wrap: wrap; gap: .25rem 1rem; margin: 0; padding: .5rem 1rem; border-top: 1px solid var(--border); font-size: .8125rem; color: var(--muted-foreground) }
.diagram figcaption > p { flex-basis: 100%; margin: 0 }
.diagram figcaption > span { display: inline-flex; align-items: center; gap: .25rem }

.node { display: flex; flex-direction: column; align-items: stretch; justify-content: start; gap: 2px; width: 100%; height: 100%; padding: 6px 10px; overflow: hidden; border: 1.5px solid var(--tone); border-radius: 8px; background: var(--wash); text-align: start; white-space: normal; cursor: pointer }
.node.is-defeated { border-color: color-mix(in oklab, var(--tone) 45%, var(--card)) }
.node.is-undecided { border-style: dashed }
.node.is-withdrawn { border-style: dotted; background: var(--card); color: var(--muted-foreground) }
.node.is-withdrawn .headline { text-decoration: line-through }
.node:hover { box-shadow: 0 0 0 2px color-mix(in oklab, var(--tone) 30%, transparent) }
.node[aria-pressed=true] { border: 1.5px solid var(--primary-text); box-shadow: inset 0 0 0 2px var(--primary-text) }
.node .byline { display: flex; align-items: center; gap: 4px; font-size: 12px; line-height: 16px; white-space: nowrap; color: var(--muted-foreground) }
.node .byline b { color: var(--tone) }
.node .byline > :last-child { overflow: hidden; text-overflow: ellipsis }
.node .headline { display: -webkit-box; overflow: hidden; -webkit-box-orient: vertical; -webkit-line-clamp: 3; font-size: 14.5px; font-weight: 500; line-height: 18px; overflow-wrap: anywhere }
.node:has(.reply-state) .headline { -webkit-line-clamp: 2 }
.node .reply-state { flex: none; align-self: start; height: 17px; min-height: 0; margin-top: auto; padding: 0 6px; font-size: 11.5px; line-height: 15px }

.arrow .line { fill: none; stroke: var(--tone); stroke-width: 1.5 }
.arrow .head { fill: var(--tone) }
.arrow.is-standing .line, .arrow.selected .line { stroke-width: 2.25 }
.arrow.is-undecided .line { stroke-dasharray: 6 3 }
.arrow.is-withdrawn .line { stroke-dasharray: 2 4 }
.arrow:is(.is-defeated, .is-withdrawn):not(.selected) { opacity: .5 }

/* Your points */
.reading h2 { margin: 0; font: 600 1.25rem/1.3 var(--font-heading) }
.reading > section > * { margin: 0 }
.reading > section { display: grid; grid-template-columns: minmax(0, 1fr); gap: .75rem; margin-top: .5rem }
.reading hgroup p { margin: .125rem 0 0 }
.standing-in { overflow-wrap: anywhere }
.blockers > li { flex-wrap: wrap; padding: .5rem .75rem; border-radius: var(--radius); background: var(--muted) }
.blockers button { background: var(--card); box-shadow: 0 0 0 1px var(--border) }
.blockers .point-link { flex-basis: 14rem }
.blockers .prose { flex-basis: 100%; margin: 0; padding-inline-start: 2.5rem; color: var(--muted-foreground) }

/* The agenda */
.agenda { display: grid; grid-template-columns: minmax(0, 1fr); gap: .75rem; margin: 0; padding: 0; counter-reset: item }
.agenda:empty { display: none }
.agenda > li { position: relative; margin: 0; padding-inline-start: 3.25rem; counter-increment: item; break-inside: avoid }
.agenda > li::before { content: counter(item); position: absolute; inset-inline-start: 0; top: .875rem; width: 3.25rem; text-align: center; font: 600 1.5rem/1 var(--font-heading); color: var(--tone) }
.downfall { font-size: .9375rem }
.downfall > ul { margin: 0; padding: 0; list-style: none }
@media screen { .downfall > .long { content-visibility: auto } }
.downfall li { margin: .25rem 0 0 }
.links > li:has(> .downfall) { display: grid; grid-template-columns: minmax(0, 1fr); gap: .25rem }
.links > li > :is(.downfall, .reply) { margin: 0; margin-inline-start: 1.5rem }
.settled > .links { gap: .75rem }
@media print {
  .shell > header, .draft, .debate [role=tablist], .debate button:not(.node) { display: none }
}

/* The history */
.scrubber input { flex: 1 1 8rem; width: auto }
.scrubber output { font-variant-numeric: tabular-nums; color: var(--muted-foreground) }
.timeline { display: flex; flex-direction: column; max-height: 32rem; padding: 0 }
.moves { margin: 0; padding: .375rem; overflow-y: auto; list-style: none }
.moves > li { margin: 0; border-radius: var(--radius) }
.moves > li:has([aria-current]) { background: var(--muted) }
.moves button { display: grid; justify-content: stretch; gap: 0; width: 100%; padding: .375rem .625rem; text-align: start; white-space: normal }
.moves small { color: var(--muted-foreground) }
.outcome { flex: none; height: 9rem; padding: .875rem 1rem; overflow-y: auto; border-bottom: 1px solid var(--border) }
.outcome h3 { margin: 0 0 .5rem; font: 600 1.0625rem/1.25 var(--font-heading) }

/* Making a move */
.wide-dialog { width: 38rem; overflow-wrap: anywhere }
footer > small { flex: 1 1 12rem; align-self: center }
.seats .stand-in { justify-self: start; font-size: .8125rem; text-align: start; white-space: normal }
/* What's been typed and not sent. It's in its dialog, or else above the screen. */
.draft { padding: .625rem .875rem; border: 1px dashed var(--muted-foreground); border-radius: var(--radius); background: var(--card); overflow-wrap: anywhere }
.shell > .draft { box-sizing: border-box; width: min(100% - 2rem, 50rem); margin: 1rem auto 0 }
.draft :is(p, dl) { margin: 0 0 .5rem }
.draft dl { max-height: 12rem; overflow-y: auto }
.meeting-day > button { align-self: start; margin-top: 1.625rem }
.quote { max-height: 9rem; margin: 0; padding-inline-start: .875rem; border-inline-start: 3px solid var(--border); overflow-y: auto }
.quote p { margin: .25rem 0 0 }
.field { display: grid; gap: .375rem }
/* A shaded box in a dialog, for what its decision rests on. */
.inset { display: grid; gap: .375rem; padding: .5rem .875rem .75rem; border-radius: var(--radius); background: var(--muted) }
.wide-dialog .alert { margin-block: 0 }
.all-moves { display: block; max-height: 11rem; overflow-y: auto }
.all-moves ul { margin: .375rem 0 0; padding: 0; list-style: none }
.all-moves li { margin: 0; padding-block: .125rem; border-top: 1px solid var(--border) }
.preview p { margin: 0 }
.preview li > span { flex: none; font-weight: 500 }
.preview li > small { overflow: hidden; white-space: nowrap; text-overflow: ellipsis; color: var(--muted-foreground) }

@media (max-width: 30rem) {
  footer > small { flex-basis: 100% }
  .debate [role=tablist] { justify-content: space-between; gap: .5rem }
  .debate [role=tab] { gap: .25rem; font-size: .8125rem }
  .debate > header > .row, .debate > header > .row > button { flex-grow: 1 }
  .verdict figure { flex: 1 }
  .point > header .muted { order: 1; flex-basis: 100% }
}

/* Signing in */
.welcome { display: grid; gap: 3rem; align-items: center; max-width: 58rem; min-height: 100dvh; margin-inline: auto; padding: 2rem 1.25rem; align-content: center }
.welcome hgroup h1 { font-size: 2.5rem; line-height: 1.1 }
.welcome hgroup p { margin-top: 1rem; font-size: 1.125rem }
.welcome hgroup svg { width: 2.75rem; height: 2.75rem; margin-bottom: 1rem; color: var(--primary-text) }
@media (min-width: 48rem) { .welcome { grid-template-columns: 1fr 24rem } }
.sign-in { width: 100%; max-width: 24rem; margin-inline: auto }
.signed-out { visibility: hidden }
.sign-in-again { width: 26rem; border: 0; background: none; box-shadow: none }
.sign-in-again[open] { display: grid; gap: 1rem }
.sign-in-again > .row { order: -1 }
.sign-in-again::backdrop { background: var(--background) }
