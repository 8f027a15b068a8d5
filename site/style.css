@import "stet/look";

/* Blue is for what an open incident needs, amber for what has to be put back, and green for what's done. */
@palette { color: #1d5b8f }

/* Signing in */
.sign-in { width: 100%; max-width: 24rem; margin-inline: auto }
.signed-out { visibility: hidden }
.sign-in-again { width: 26rem; border: 0; background: none; box-shadow: none }
.sign-in-again[open] { display: grid; gap: 1rem }
.sign-in-again > .row { order: -1 }
.sign-in-again::backdrop { background: var(--background) }
fieldset[name=code] { display: contents }

/* The frame and forms */
main section { border-top: 0; padding-top: 0 }
.welcome { display: grid; place-items: center; min-height: 100dvh; padding: 1rem; background: linear-gradient(160deg, #0d2236, #1d5b8f) }
.welcome > .card { padding: 2rem; background: var(--background) }
td.role { text-transform: capitalize }
h1 > .badge { vertical-align: middle; letter-spacing: normal }
.short-form { max-width: 28rem }
.hint { display: block; margin-top: .25rem; color: var(--muted-foreground) }

.me { flex-wrap: nowrap; justify-content: space-between }
.me > a { display: flex; align-items: center; gap: .5rem; min-width: 0; color: inherit; text-decoration: none; line-height: 1.25 }
.me small { display: block; color: var(--muted-foreground); text-transform: capitalize }

.form-dialog { width: 32rem }
.form-dialog > h2 { margin-bottom: 1rem }
.form-dialog input[role=combobox] { width: 100% }
.pair { display: grid; grid-template-columns: 1fr 1fr; gap: 1rem; align-items: start }
.note { white-space: pre-line; overflow-wrap: anywhere }

/* Values, and the stack of changes that decides one */
.value { font-weight: 600; overflow-wrap: anywhere }
td .value { display: inline-block; max-width: 6.5rem; overflow: hidden; text-overflow: ellipsis; white-space: nowrap; vertical-align: middle }
td .wording .value { max-width: 12rem; white-space: normal }
.stats dd { overflow-wrap: anywhere }
.stats.long dd { font-size: 1rem; line-height: 1.4; letter-spacing: normal }
.value.old { font-weight: 400; color: var(--muted-foreground) }
.transition { display: inline-flex; flex-wrap: wrap; align-items: center; gap: .375rem }
.transition > svg { color: var(--muted-foreground) }

.layers { display: grid; gap: .375rem; margin: 0; padding: 0; list-style: none }
.layers > li { display: flex; flex-wrap: wrap; align-items: center; gap: .5rem 1rem; padding: .625rem 1rem; border: 1px solid var(--border); border-radius: var(--radius) }
.layers > li:first-child { border-color: var(--primary); background: color-mix(in oklab, var(--primary) 7%, transparent) }
.layers > li > .value { min-width: 4.5rem; text-align: center }
.layers > li > div { flex: 1 1 11rem }
.layers small { display: block; color: var(--muted-foreground) }

/* The checklist, and the other lists in a plan */
.steps { display: grid; gap: .5rem; margin: 0; padding: 0; list-style: none }
.steps:empty { display: none }
.steps > li { --tone: var(--warning); display: flex; flex-wrap: wrap; justify-content: space-between; align-items: center; gap: .5rem 1.25rem; min-height: 4.25rem; padding: .75rem 1rem; border: 1px solid var(--border); border-inline-start: 4px solid var(--tone); border-radius: var(--radius); background: var(--card) }
.steps > li > :first-child { flex: 1 1 14rem; min-width: 0 }
.steps > li:not(.overtaken) > button { margin-inline-start: auto }
.steps > li > p { margin: 0 }
.steps > .done { --tone: var(--success) }
.steps > .withdrawn { --tone: var(--border) }
.steps > .overtaken { --tone: var(--destructive); background: color-mix(in oklab, var(--tone) 8%, var(--card)) }
.steps > .overtaken > :first-child { flex-basis: 100% }
.steps > .new { border-color: var(--primary); border-inline-start-color: var(--tone) }
.new-steps { display: flex; flex-wrap: wrap; align-items: center; gap: .5rem 1.25rem; padding: .75rem 1rem; border: 1px solid var(--primary); border-radius: var(--radius) }
.new-steps > p { flex: 1 1 14rem; max-width: none; margin: 0 }
.steps ~ .row, .new-steps { margin-top: .75rem }
.steps ~ .row > button { max-width: 100%; white-space: normal; overflow-wrap: anywhere; text-align: start }
.steps small { display: block; color: var(--muted-foreground) }
.steps small a { color: inherit }
.step-title > .muted { display: inline-block }
.step-title > a { font-weight: 600; color: inherit; text-decoration: none }
.step-title > a:hover { text-decoration: underline }
.target { text-align: end }
.steps .target .value:not(.old) { font-size: 1.0625rem }
.all-clear { display: flex; align-items: center; gap: .5rem; padding: 1rem; border-radius: var(--radius); background: color-mix(in oklab, var(--success) 10%, transparent) }
.all-clear > svg { color: var(--success) }
.steps > .leave { --tone: var(--primary) }
.target small { display: block; color: var(--muted-foreground) }
.withdrawn .value:not(.old) { text-decoration: line-through }
.history > li, .changes > li, .holds > li { align-items: center; flex-wrap: wrap }
.history > li > div, .changes > li > div, .holds > li > div { flex: 1 1 14rem }
.history small, .changes small, .holds small, .target small { white-space: normal }
.changes a { font-weight: 600; color: inherit; text-decoration: none }
.changes a:hover { text-decoration: underline }
.preview { align-self: start; padding: 1rem; border-radius: var(--radius); background: var(--muted) }
.preview li { flex-wrap: wrap; justify-content: space-between }
.preview li > .step-title { flex: 1 1 10rem }
.preview li > .target { flex: 0 1 auto }
.preview .value { background: var(--background) }

/* The overview */
.getting-started { gap: 1rem; border-radius: var(--radius); background: var(--muted) }
.getting-started .button { background: var(--background) }
.incident-cards { display: grid; grid-template-columns: repeat(auto-fill, minmax(min(20rem, 100%), 1fr)); gap: 1rem }
.incident-cards:empty { display: none }
.incident-card > * { margin: 0 }
.incident-card { display: grid; align-content: start; gap: .75rem }
.incident-card ul { display: grid; gap: .375rem; margin: 0; padding: 0; list-style: none }
.incident-card li { display: flex; flex-wrap: wrap; align-items: center; gap: .5rem }
.incident-card li > div { flex: 1 1 9rem; min-width: 0; overflow-wrap: anywhere }
.incident-card li .muted { display: inline-block }
.incident-card a { color: inherit; text-decoration: none }
.incident-card a:hover { text-decoration: underline }

.timeline { display: grid; grid-template-columns: fit-content(35%) 1fr; align-items: center; gap: .5rem 1rem }
.timeline > a { overflow: hidden; color: inherit; text-decoration: none; text-overflow: ellipsis; white-space: nowrap }
.timeline > a:hover { text-decoration: underline }
.lane { position: relative; height: 1.125rem; padding-inline-end: 4px; border-radius: 4px; background: var(--muted) }
.lane > span { position: absolute; inset-block: 0 }
.lane > .bar { min-width: 4px }
.bar { border-radius: 4px; background: color-mix(in oklab, var(--muted-foreground) 60%, var(--background)) }
.bar.open { background: var(--primary) }
.tail { background: repeating-linear-gradient(135deg, var(--warning) 0 2px, transparent 2px 6px) }
.lane > .open + .tail { inset-block: 25%; background-color: var(--muted) }
.axis, .legend { display: flex; flex-wrap: wrap; gap: .25rem 1rem; font-size: .8125rem; color: var(--muted-foreground) }
.axis { grid-column: 2; max-width: none; justify-content: space-between }
.legend i { display: inline-block; width: 1.25rem; height: .75rem; margin-inline-end: .375rem; vertical-align: -1px }

@media (width < 40rem) {
  .steps > li > :first-child, .changes > li > div, .holds > li > div, .preview li > .step-title { flex-basis: 100% }
  .target { text-align: start }
}
