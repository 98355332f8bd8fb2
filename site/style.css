@import "stet/look";

/* A quiet blue on warm paper, so that red and amber only ever mean that a family is running out of time. */
@palette { color: #2c5784; gray: warm }

:root { --font-heading: "Iowan Old Style", Charter, "Bitstream Charter", Georgia, serif; --font-size: 15px }

/* The frame */
.whoami a { display: flex; align-items: center; gap: .5rem; color: inherit; text-decoration: none }
.porch { max-width: 30rem; margin-inline: auto; padding-block-start: 8vh }
.porch > :is(p, h1) { text-align: center }
.porch > .brand { display: flex; justify-content: center; align-items: center; gap: .6rem; font: 600 1.75rem var(--font-heading); text-decoration: none }

/* Forms */
.form-dialog { width: 32rem }
.form-dialog > h2 { margin-block-end: 1rem }
.form-dialog > p { margin: 0 }
.short-form { max-width: 36rem }
label[for] { margin-block-end: .35rem }
.pair { display: grid; grid-template-columns: repeat(auto-fit, minmax(11rem, 1fr)); gap: 1rem }
.presets { margin-block-start: .3rem; font-size: .9em }
.hint { display: block; margin-block-start: .3rem }
p.hint { margin-block-end: 0; overflow-wrap: anywhere }
p.hint:empty { margin: 0 }

/* A list of things for staff to see to */
.notice { padding: .8rem 1rem; border: 1px solid var(--warning); border-radius: var(--radius); background: var(--warning-soft); overflow-wrap: anywhere }
.notice > p { margin: 0; font-weight: 600 }
.notice > ul { margin: .4rem 0 0; padding-inline-start: 1.25rem }
.to-phone > ul { padding: 0 }
.to-phone li { display: grid; grid-template-columns: 1fr auto; align-items: center; column-gap: .75rem; margin-block-start: .5rem }
.to-phone button { grid-area: 1 / 2 / span 2 }
.notice button { flex: none; background: var(--card) }

/* A line of facts, each with its icon */
.facts { display: flex; flex-wrap: wrap; gap: .25rem 1.25rem }
.facts > span { display: inline-flex; align-items: center; gap: .4rem }

/* Sessions */
.tiles { display: grid; grid-template-columns: repeat(auto-fill, minmax(min(100%, 19rem), 1fr)); gap: .75rem; margin: 0; padding: 0; list-style: none }
.tile { display: flex; align-items: center; gap: .9rem; height: 100%; padding: .8rem 1rem; border: 1px solid var(--border); border-radius: var(--radius); background: var(--card); color: inherit; font-weight: inherit; text-decoration: none }
a.tile:hover { border-color: var(--primary) }
.lines { display: grid; flex: 1; gap: .2rem; min-width: 0; overflow-wrap: anywhere }
.lines small { color: var(--muted-foreground) }
.tile progress { width: 100%; margin-block-start: .2rem }
.leaf { display: grid; flex: none; width: 3rem; overflow: hidden; border: 1px solid var(--border); border-radius: .45rem; background: var(--background); text-align: center }
.leaf > span { background: var(--primary); color: var(--primary-foreground); font-size: .68rem; font-weight: 600; letter-spacing: .06em; text-transform: uppercase }
.leaf > b { font: 600 1.3rem/1.5 var(--font-heading) }

label.tile { cursor: pointer }
.tile:has(:checked) { border-color: var(--primary); background: var(--selected) }
.ticks input { flex: none; width: 1.5rem; height: 1.5rem }

/* A family's visits */
.visits { display: grid; grid-template-columns: repeat(auto-fill, minmax(min(100%, 24rem), 1fr)); gap: 1rem; margin-block: 0; padding: 0; list-style: none }
.visits:empty { display: none }
.visit { display: flex; flex-direction: column; align-items: start; gap: .6rem; padding: 1rem 1.25rem; border: 1px solid var(--border); border-radius: var(--radius); background: var(--card); overflow-wrap: anywhere }
.visit[data-stage=booked] { border-color: var(--primary); background: var(--selected) }
.visit[data-stage=booked] .badge { background: var(--primary); color: var(--primary-foreground) }
.visit[data-stage=booked] > button { background: var(--card) }
.visit > p, .visit h3 { margin: 0 }
.visit > header { display: flex; justify-content: space-between; align-items: center; gap: 1rem; width: 100% }
.visit h3 { font: 500 1rem var(--font-sans); color: var(--muted-foreground) }
.visit > footer { display: grid; width: 100%; margin-block-start: auto; padding-block-start: .6rem; border-block-start: 1px solid var(--border); color: var(--muted-foreground); font-size: .92em }
.family-home > :is(h2, hgroup):not(:first-child) { margin-block-start: 1.25rem }
.whose { font-weight: 600; font-size: 1.1rem }
.badges { display: inline-flex; gap: .35rem }
.headline { font: 600 1.35rem/1.25 var(--font-heading) }

/* The queue */
.queue { margin-block-end: 0; padding: 0; border: 1px solid var(--border); border-radius: var(--radius); background: var(--card); list-style: none }
.queue:empty { display: none }
.queue > li { display: flex; align-items: center; gap: .5rem 1rem; margin: 0; padding: .7rem 1rem }
.queue > li + li { border-block-start: 1px solid var(--border) }
.turn { min-width: 1.25rem; color: var(--muted-foreground); font-variant-numeric: tabular-nums; text-align: end }
.whole { white-space: nowrap }
:is(.booked, .roll) small { white-space: normal }
.who { color: inherit; font-weight: 600; text-decoration: none }
.who:hover { text-decoration: underline }
.chances { display: grid; flex: none; width: 4rem; padding-block: .3rem; border-radius: .5rem; background: var(--secondary); font-size: .72rem; text-align: center }
.chances > b { font: 600 1.5rem/1.1 var(--font-heading) }
.chances.none-left { background: var(--destructive-soft); color: var(--destructive) }
.chances.one-left { background: var(--warning-soft); color: var(--warning) }

@media (width < 44rem) {
  .queue > li { flex-wrap: wrap; column-gap: .75rem }
  :is(.booked, .roll) li { flex-wrap: wrap }
  :is(.booked, .roll) li > .row { flex: 1 0 100% }
  .queue .turn { min-width: 0 }
  .queue .outlook { flex-basis: 100% }
}

/* Giving a place */
.act { display: grid; flex: none; width: 8.5rem }
.offers { margin-block-start: 1rem }
.offers .stack { --gap: .5rem }
.caution { color: var(--warning); font-size: .9em; font-weight: 500 }

/* A plan */
.extra-wait { justify-items: start; gap: .5rem }
.extra-wait input { max-width: 8rem }
.giving > p { margin: 0 }
.plan { max-height: 75vh }

/* A visit's history */
.timeline { padding: 0; list-style: none }
.timeline > li { position: relative; margin: 0 .4rem; padding: 0 1.4rem 1.1rem; border-inline-start: 2px solid var(--border) }
.timeline > li:last-child { border-color: transparent }
.timeline > li::before { content: ""; position: absolute; inset-block-start: .3rem; inset-inline-start: -7px; width: 12px; height: 12px; border-radius: 50%; background: var(--primary) }

@media print {
  .screen-only, main button { display: none }
}

/* Signing in */
.sign-in { width: 100%; max-width: 24rem; margin-inline: auto }
.signed-out { visibility: hidden }
.sign-in-again { width: 26rem; border: 0; background: none; box-shadow: none }
.sign-in-again[open] { display: grid; gap: 1rem }
.sign-in-again > .row { order: -1 }
.sign-in-again::backdrop { background: var(--background) }
