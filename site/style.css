@import "stet/look";

/* The build works out the page's colors from this one. `stet doc PAGE-PARTS.look` has the other settings, and the classes. */
@palette { color: #1f5fa8; gray: cool }

.sign-in { width: 100%; max-width: 24rem; margin-inline: auto }
.signed-out { visibility: hidden }
.sign-in-again { width: 26rem; border: 0; background: none; box-shadow: none }
.sign-in-again[open] { display: grid; gap: 1rem }
.sign-in-again > .row { order: -1 }
.sign-in-again::backdrop { background: var(--background) }

/* The frame */
.brand svg { color: #14253b; background: #fbbf24 }
.shell > header { background: #14253b }
.shell > header nav a[aria-current] { background: #ffffff1c }
.shell > header nav .badge { background: #fbbf24; color: #14253b; font-weight: 600 }
.shell main section { border-top: 1px solid var(--border) }
.account span { overflow: hidden; text-overflow: ellipsis; white-space: nowrap }
.account a { flex: 1; min-width: 0; display: flex; align-items: center; gap: .5rem; color: inherit; text-decoration: none }
.lobby { max-width: 27rem; padding-top: 12vh }
.lobby > hgroup { text-align: center }
.lobby .brand { display: flex; align-items: center; justify-content: center; gap: .5rem; font-size: 1.75rem; font-weight: 700; color: var(--foreground) }
.lobby .brand svg { width: 2.5rem; height: 2.5rem; padding: .4rem; border-radius: .6rem }
.lobby h1 { font-size: 1.25rem }

/* Forms */
.form-dialog { width: 32rem }
.form-dialog > h2 { margin-bottom: 1rem }
.short-form { max-width: 26rem }
.pair { display: grid; grid-template-columns: repeat(auto-fit, minmax(11rem, 1fr)); gap: 1rem }

/* Text */
.titled { display: grid; justify-items: start }
.titled > :first-child { font-weight: 600 }
.titled small { color: var(--muted-foreground); font-weight: 400 }
a.quiet { color: inherit; text-decoration: none }
a.quiet:hover { text-decoration: underline }
.note { white-space: pre-line; overflow-wrap: anywhere }
.facts { margin-top: .5rem; display: flex; flex-wrap: wrap; align-items: center; gap: .35rem 1rem; max-width: none }
.facts > :not(.badge) { display: inline-flex; align-items: center; gap: .35rem }

/* A project's history */
.history { list-style: none; padding: 0; margin-inline-start: .3rem }
.history > li { position: relative; display: grid; grid-template-columns: 1fr auto; gap: .15rem 1rem; margin: 0; padding: 0 0 .9rem 1.1rem; border-inline-start: 1px solid var(--border) }
.history > li:last-child { border-color: transparent; padding-bottom: 0 }
.history > li::before { content: ""; position: absolute; inset: .45rem auto auto -4.5px; width: 8px; height: 8px; border-radius: 50%; background: var(--input) }
.history p { margin: 0 }
.history .addendum { grid-column: 1 / -1; font-size: .9em; overflow-wrap: anywhere }
.history .addendum ul { margin-block: .15rem; padding-inline-start: 1.1rem; list-style: disc }
.history .addendum li { margin: 0 }
.history time { font-size: .85em; color: var(--muted-foreground) }

/* A project's bidders */
.bidders { display: grid; grid-template-columns: repeat(auto-fill, minmax(10.5rem, 1fr)); gap: .75rem; list-style: none; padding: 0 }
.bid { display: flex; flex-direction: column; gap: .2rem; margin: 0; padding: .75rem .9rem .9rem; overflow-wrap: anywhere }
.bid > :is(h3, p) { margin: 0 }
.bid-end { margin-inline-end: auto; color: var(--muted-foreground) }
.bid h3 { flex: 1; font-size: 1rem }
.bid-top { display: flex; align-items: center; justify-content: space-between; gap: .35rem; margin-bottom: .25rem; margin-inline-end: -.5rem; white-space: nowrap }
.bid-total { font-size: 1.35rem; font-weight: 650; font-variant-numeric: tabular-nums }
.bid-win { margin-top: .6rem }
.bid-missed { display: grid; justify-items: start; gap: .15rem; margin-block: .2rem; padding: .5rem .6rem; border-radius: var(--radius); font-size: .85em; background: color-mix(in oklab, #f59e0b 16%, var(--background)) }
.bid-label { font-size: .85em }
.bid:is(.is-closed, .is-withdrawn) { background: var(--muted); color: var(--muted-foreground); box-shadow: none }
.bid:is(.is-closed, .is-withdrawn) .bid-total { font-weight: 400; text-decoration: line-through 1px }
.bid.is-won { outline: 2px solid #f59e0b; outline-offset: -1px }
.bid.is-ordered { outline: 2px solid var(--success); outline-offset: -1px }

/* A quote */
.back { display: inline-flex; align-items: center; gap: .35rem; text-decoration: none }
.quote-sheet { --gap: 1.5rem; padding: clamp(1rem, 4vw, 2.5rem) }
.quote-sheet > * { margin: 0 }
.quote-sheet dl { display: grid; grid-template-columns: repeat(auto-fit, minmax(11rem, 1fr)); gap: 1rem }
.quote-sheet dl > div { display: block }
.superseded { max-width: none; padding: .5rem 1rem; border: 2px solid; border-radius: var(--radius) }
.superseded strong { margin-inline-end: .5rem; font-size: 1.35rem }
.grand-total { max-width: none; text-align: end }
.grand-total strong { margin-inline-start: .5rem; font-size: 1.35rem; font-variant-numeric: tabular-nums }
@media print { .screen-only, .shell > header { display: none } }

/* The quote editor */
.quote-form { max-width: none }
.contractor-picker { display: grid; justify-items: start; gap: .35rem }
.contractor-picker > div { width: min(100%, 24rem) }
label input[role=combobox] { width: 100% }
.lines { display: grid; gap: .5rem }
.line { display: grid; grid-template-columns: 10rem minmax(6rem, 1fr) 6rem 7rem 7rem 2.25rem; gap: .25rem .5rem; align-items: start }
.line input { width: 100%; min-width: 0 }
.line input[inputmode], .line-amount, .line-titles > :nth-child(n + 3) { text-align: end; font-variant-numeric: tabular-nums }
.line-titles { font-size: .85em; color: var(--muted-foreground) }
.line-amount { padding-top: .35rem }
.line-warning { grid-column: 1 / -2; text-align: end }
.part-options { min-width: 20rem }
.part-options [role=option] { display: flex; justify-content: space-between; gap: 1rem; padding-block: .35rem }
@media (max-width: 62rem) {
  .line { grid-template-columns: 1fr 1fr 1.2fr 2.25rem; gap: .5rem; padding-bottom: .75rem; border-bottom: 1px solid var(--border) }
  .line > :nth-child(-n + 2) { grid-column: 1 / -1 }
  .line-titles { display: none }
}

/* An addendum */
.change { display: grid; grid-template-columns: 1fr auto; gap: .5rem; align-items: start; padding-bottom: .75rem; border-bottom: 1px solid var(--border) }
.change > button { margin-top: 1.6rem }
.change-fields { display: grid; grid-template-columns: repeat(auto-fill, minmax(max(7rem, 18%), 1fr)); gap: .5rem; align-items: start }
.change-fields :is(input, select) { width: 100%; min-width: 0 }
.ranges dt + dd { font-size: 1.1rem }

/* Where a project stands */
.outcome { --stage: var(--primary); display: flex; flex-wrap: wrap; align-items: center; gap: .75rem 2rem; padding: 1rem 1.25rem; border-radius: var(--radius); background: color-mix(in oklab, var(--stage) 10%, var(--background)) }
.outcome.is-awarded { --stage: #f59e0b }
.outcome.is-ordered { --stage: var(--success) }
.outcome.is-lost { --stage: var(--muted-foreground) }
.outcome-text { flex: 1 1 15rem }
.outcome > .row > button:not(.primary, :hover) { background: var(--card); box-shadow: 0 0 0 1px var(--border) }
.outcome strong { font-size: 1.2rem }
.outcome p { color: var(--muted-foreground) }

/* Follow-ups */
.follow-ups > h2:not(:first-child) { margin-top: 1rem }
.follow-up { display: grid; grid-template-columns: repeat(auto-fit, minmax(min(100%, 20rem), 1fr)); gap: .75rem 2rem; align-items: start; padding: 1rem 1.25rem }
.follow-up > * { --gap: .6rem; margin: 0 }
.follow-up h3 { font-size: 1.05rem }
.follow-up .contact { padding-block: .5rem }
.follow-up .contact:first-child { padding-top: 0 }
.contact .reach { display: flex; flex-wrap: wrap; gap: 0 .75rem }
.contact .quoted { flex: none; justify-items: end; font-variant-numeric: tabular-nums }
.last-call { padding: .5rem .75rem; border-radius: var(--radius); background: var(--muted); font-size: .9em }

/* Comparing prices */
.price { justify-items: end; font-variant-numeric: tabular-nums }
.price > :first-child:not(.danger) { font-weight: 400 }
.prices th, .prices th * { white-space: normal }
.levels { padding-block: .4rem; display: grid; grid-template-columns: max-content 1fr; gap: .1rem .75rem }
.levels strong { text-align: end; font-variant-numeric: tabular-nums }

/* The forecast */
.headlines dt + dd { font-size: clamp(1.2rem, 2.1vw, 1.75rem) }
.overcount { max-width: none; padding: .75rem 1rem; border-radius: var(--radius); background: color-mix(in oklab, var(--primary) 10%, var(--background)) }
.range-cell { width: 38% }
.range-bar { display: block; width: 100%; min-width: 6rem; height: 1rem; fill: var(--primary) }
.range-bar .high { opacity: .3 }

/* Projects that may be the same building */
.lookalikes { display: grid; gap: .5rem; padding: .75rem 1rem; border-radius: var(--radius); background: color-mix(in oklab, #f59e0b 12%, var(--background)) }
.ordered-twins :is(ul, li) { margin: 0; overflow-wrap: anywhere }
