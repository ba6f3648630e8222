@import "stet/look";

/* The build works out the page's colors from this one. `stet doc PAGE-PARTS.look` has the other settings, and the classes. */
@palette { color: #1f5fa8; gray: cool }

.sign-in { width: 100%; max-width: 24rem; margin-inline: auto }
.signed-out { visibility: hidden }
.sign-in-again { width: 26rem; border: 0; background: none; box-shadow: none }
.sign-in-again[open] { display: grid; gap: 1rem }
.sign-in-again > .row { order: -1 }
.sign-in-again::backdrop { background: var(--background) }
fieldset[name=code] { display: contents }

/* The frame */
.brand svg { color: #f59e0b }
.shell > header { background: #14253b }
.account a { display: flex; align-items: center; gap: .5rem; color: inherit; text-decoration: none }
.lobby { max-width: 27rem; padding-top: 12vh }
.lobby > hgroup { text-align: center }
.lobby .brand { display: flex; align-items: center; justify-content: center; gap: .5rem; font-size: 1.75rem; font-weight: 700; color: var(--foreground) }
.lobby h1 { font-size: 1.25rem }

/* Forms */
.form-dialog { width: 32rem }
.form-dialog > h2 { margin-bottom: 1rem }
.short-form { max-width: 26rem }
.pair { display: grid; grid-template-columns: repeat(auto-fit, minmax(11rem, 1fr)); gap: 1rem }
