@import "stet/look";

/* A quiet blue on warm paper, so that red and amber only ever mean that a family is running out of time. */
@palette { color: #2c5784; gray: warm }

:root { --font-heading: "Iowan Old Style", Charter, "Bitstream Charter", Georgia, serif; --font-size: 15px }

/* The frame */
.whoami a { display: flex; align-items: center; gap: .5rem; color: inherit; text-decoration: none }
.porch { padding-block-start: 10vh }
.porch > .brand { display: flex; justify-content: center; align-items: center; gap: .6rem; font: 600 1.75rem var(--font-heading); text-decoration: none }

/* Forms */
.form-dialog { width: 32rem }
.form-dialog > h2 { margin-block-end: 1rem }
.short-form { max-width: 36rem }
.pair { display: grid; grid-template-columns: repeat(auto-fit, minmax(11rem, 1fr)); gap: 1rem }
.hint { display: block; margin-block-start: .3rem }

/* A line of facts, each with its icon */
.facts { display: flex; flex-wrap: wrap; gap: .25rem 1.25rem }
.facts > span { display: inline-flex; align-items: center; gap: .4rem }

/* Signing in */
.sign-in { width: 100%; max-width: 24rem; margin-inline: auto }
.signed-out { visibility: hidden }
.sign-in-again { width: 26rem; border: 0; background: none; box-shadow: none }
.sign-in-again[open] { display: grid; gap: 1rem }
.sign-in-again > .row { order: -1 }
.sign-in-again::backdrop { background: var(--background) }
fieldset[name=code] { display: contents }
