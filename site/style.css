@import "stet/look";

@palette { color: #4f46e5; gray: cool }

/* Signing in */
.doorway { max-width: 28rem; padding-block-start: 12vh }
.doorway > hgroup { text-align: center }
.doorway .brand { display: inline-flex; align-items: center; gap: 0.5rem; font-size: 1.4rem; font-weight: 650; color: var(--foreground) }
.doorway .brand svg { color: var(--primary-text) }
.sign-in { width: 100%; max-width: 24rem; margin-inline: auto }
.signed-out { visibility: hidden }
.sign-in-again { width: 26rem; border: 0; background: none; box-shadow: none }
.sign-in-again[open] { display: grid; gap: 1rem }
.sign-in-again > .row { order: -1 }
.sign-in-again::backdrop { background: var(--background) }
fieldset[name=code] { display: contents }

/* The frame */
.account { display: inline-flex; align-items: center; gap: 0.5rem; color: inherit; text-decoration: none }
.account .wide-only { max-width: min(16rem, 14vw); overflow: hidden; text-overflow: ellipsis; white-space: nowrap }
.person { display: flex; flex: 1 1 18rem; align-items: center; gap: 0.75rem }
.person, .round-header p, .closing-note, .field-error { overflow-wrap: anywhere }
.person small { white-space: normal; overflow-wrap: anywhere }
.shell dialog form > p { margin-block: 0 }
.shell dialog p { overflow-wrap: anywhere }

/* In their usual corner, toasts would cover the button that records a call. */
@media (min-width: 56.01rem) { .toasts { --toasts-inset: auto auto 1rem 1rem } }

/* On a phone, where a table's rows are cards, this cell gets a line to itself. */
td.whole-line { flex: 1 0 100%; max-width: none }

/* Parts */
.part { display: inline-flex; vertical-align: middle; align-items: center; gap: 0.4em }
.part > svg { flex: none; color: var(--muted-foreground) }
.period { font-weight: 400; font-style: italic }
.new-part { display: flex; flex-wrap: wrap; align-items: start; gap: 0.75rem }
.new-part > div { flex: 1 1 14rem }
.new-part > button { margin-block-start: 1.65rem }

/* The board */
.round-header h1 { display: flex; flex-wrap: wrap; align-items: center; gap: 0.25rem 0.75rem; overflow-wrap: anywhere }
.round-header .badge { letter-spacing: normal }
.conclusion { white-space: pre-wrap; overflow-wrap: anywhere }
.closing-note { margin-inline: 0; padding-inline-start: 1rem; border-inline-start: 3px solid var(--primary) }
.closing-note figcaption { color: var(--muted-foreground); font-size: 0.8125rem }
.summary, .board { display: grid; grid-template-columns: minmax(0, 1fr) 22rem; gap: 1rem }
.board { align-items: start }
.board:not(:has(.call-form)) { grid-template-columns: minmax(0, 1fr) }
.findings { display: grid; grid-template-columns: minmax(0, 1fr); gap: 1rem }
.board .card { max-width: none; margin: 0 }
.board section { display: grid; gap: 0.75rem }
.board h2 { font-size: 1rem }
.board hgroup p { max-width: none; font-size: 0.8125rem }
.board section :is(hgroup, h2, h3, p) { margin-block: 0 }
.board :is(ol, ul:not([role])) { margin: 0; padding: 0; list-style: none }

.verdict { display: flex; align-items: center; gap: 1rem; padding: 1rem 1.25rem; border-radius: var(--radius); background: var(--fill); overflow-wrap: anywhere }
.verdict > svg { flex: none; width: 2.25rem; height: 2.25rem; color: var(--ink) }
.verdict h2 { margin: 0; color: var(--ink); font-size: 1.35rem }
.verdict.quiet { --ink: var(--foreground); --fill: var(--secondary) }
.verdict:is(.well, .fixed) { --ink: var(--success); --fill: var(--success-soft) }
.verdict.searching { --ink: var(--warning); --fill: var(--warning-soft) }
.verdict.found { --ink: var(--destructive); --fill: var(--destructive-soft) }
.figures { display: flex; align-items: center; justify-content: space-between; gap: 1rem; margin: 0; padding: 0.75rem 1.25rem; border: 1px solid var(--border); border-radius: var(--radius); background: var(--card) }
.figures dt { color: var(--muted-foreground); font-size: 0.8125rem; font-weight: 400 }
.figures dd { margin: 0; color: var(--foreground); font-size: 1.5rem; font-weight: 650; font-variant-numeric: tabular-nums }
.figures small { display: inline; color: var(--muted-foreground); font-size: 0.875rem; font-weight: 400 }

.suspects li { display: grid; grid-template-columns: 1.5rem minmax(0, 1fr) 11rem; align-items: center; gap: 0.25rem 0.75rem; margin: 0; padding-block: 0.6rem; border-block-start: 1px solid var(--border) }
.suspects li:last-child { padding-block-end: 0 }
.suspects h3 { display: flex; flex-wrap: wrap; align-items: center; gap: 0.25rem 0.6rem; font-size: 0.9375rem; overflow-wrap: anywhere }
.rank { color: var(--muted-foreground); font-size: 1.1rem; font-weight: 600; text-align: center }
.evidence, .share { color: var(--muted-foreground); font-size: 0.8125rem }
.bar { height: 0.5rem; margin-block-start: 0.2rem; border-radius: 1rem; background: var(--secondary) }
.bar > div { height: 100%; border-radius: inherit; background: var(--mark); transition: width 0.3s }
.unexplained-calls > li { display: flex; flex-wrap: wrap; align-items: center; gap: 0.1rem 0.6rem; margin: 0; padding-block: 0.25rem; border-block-start: 1px solid var(--border); overflow-wrap: anywhere }
.unexplained-calls .call-note { flex: 1 0 100%; max-width: none; margin: 0 }
.board .unexplained .alibis { display: flex; flex-wrap: wrap; gap: 0.35rem 1rem }
.alibis li { display: flex; flex-wrap: wrap; align-items: center; gap: 0.1rem 0.4rem; margin: 0 }
.alibis small { color: var(--muted-foreground) }
.board .coverage h2:not(:first-child) { padding-block-start: 0.75rem; border-block-start: 1px solid var(--border) }
.by-kind { display: grid; grid-template-columns: 7.5rem minmax(0, 1fr); align-items: baseline; gap: 0.4rem 0.75rem; margin: 0 }
.by-kind dt { margin: 0; color: var(--muted-foreground); font-size: 0.8125rem; font-weight: 400 }
.by-kind dd { margin: 0 }

@media (max-width: 56rem) {
  .summary, .board { grid-template-columns: minmax(0, 1fr) }
  .call-form { order: -1 }
  .suspects li { grid-template-columns: 1.5rem minmax(0, 1fr) }
  .suspects .share { grid-column: 2 }
}

@media (max-width: 30rem) {
  .by-kind { grid-template-columns: minmax(0, 1fr) }
}

/* Each standing has its colors, and a shape or a weight for those who can't tell colors apart. */
.is-cause { --ink: var(--destructive-foreground); --fill: var(--destructive-fill); --mark: var(--destructive-fill) }
.is-suspect { --ink: var(--warning); --fill: var(--warning-soft); --mark: var(--warning-mark) }
.is-untried { --ink: var(--muted-foreground); --fill: transparent; --mark: var(--input) }
.is-cleared { --ink: var(--success); --fill: var(--success-soft); --mark: var(--success-mark) }
.standing, .part-chip { color: var(--ink); background: var(--fill); border: 1px solid transparent }
:is(.standing, .part-chip).is-untried { border: 1px dashed var(--mark) }
:is(.standing, .part-chip).is-suspect { border-color: var(--mark) }
.chips { display: flex; flex-wrap: wrap; gap: 0.3rem }
.part-chip { display: inline-flex; align-items: center; gap: 0.35em; padding: 0.15em 0.55em; border-radius: 0.4rem; font-size: 0.8125rem; font-weight: 500; overflow-wrap: anywhere }
.part-chip > svg { flex: none; width: 1em; height: 1em }

/* Recording a call */
.call-form { gap: 0.7rem; overflow-wrap: anywhere }
@media (min-width: 56.01rem) and (min-height: 48rem) { .call-form { position: sticky; top: 4.25rem } }
.call-form .link { font-size: inherit }
.call-form > button { justify-self: stretch }
.picker { display: grid; gap: 0.3rem }
.part-option { display: flex; flex: 1; align-items: center; justify-content: space-between; gap: 1rem; white-space: normal }
.forecast { padding: 0.6rem 0.75rem; border-radius: var(--radius); background: var(--secondary); font-size: 0.8125rem }
.forecast > .warning { display: block; margin-block-end: 0.3rem }
.outcomes { display: grid; grid-template-columns: 1fr 1fr; gap: 0.5rem }
.outcomes .field-error { grid-column: 1 / -1 }
.outcomes label { position: relative; display: flex; align-items: center; justify-content: center; gap: 0.4rem; padding: 0.55rem; border: 1px solid var(--input); border-radius: var(--radius); font-weight: 600; cursor: pointer }
.outcomes input { position: absolute; inset: 0; width: 100%; height: 100%; margin: 0; opacity: 0; cursor: pointer }
.outcomes label:has(:focus-visible) { outline: 2px solid var(--ring); outline-offset: 2px }
.outcomes label:has(:checked) { color: var(--ink); background: var(--fill); border-color: var(--ink); box-shadow: 0 0 0 1px var(--ink) }
.good { --ink: var(--success); --fill: var(--success-soft) }
.bad { --ink: var(--destructive); --fill: var(--destructive-soft) }
.try-next li { display: flex; align-items: center; justify-content: space-between; gap: 0.75rem; margin: 0; padding-block: 0.5rem; border-block-start: 1px solid var(--border) }
.try-next li:last-child { padding-block-end: 0 }
.try-next li p { color: var(--muted-foreground); font-size: 0.8125rem; overflow-wrap: anywhere }
.try-next strong { color: var(--foreground); font-size: 0.875rem }
.try-next button { flex: none }

/* The list of calls */
.call-parts { padding-block: 0.3rem }
.change-badge { --ink: var(--primary-text) }
.call-badge, .change-badge { display: inline-flex; vertical-align: bottom; align-items: center; gap: 0.3em; color: var(--ink); font-weight: 600; white-space: nowrap }
.call-log th:first-child, .call-log .call-number { text-align: start }
.signed { display: block; min-width: 6rem; max-width: 14rem; white-space: normal; overflow-wrap: anywhere }
.call-note { margin-block-start: 0.3rem; color: var(--muted-foreground); font-size: 0.8125rem; white-space: pre-wrap; overflow-wrap: anywhere }
.retracted, .retracted :is(.part, .part-chip) { color: var(--muted-foreground); background: none; border-color: transparent; text-decoration: line-through }

/* The grid of parts against calls */
.calls { display: grid; grid-template-columns: minmax(0, 1fr); gap: 1rem; margin-block-start: 2rem }
.call-grid th:nth-child(n + 3), .call-grid .mark { text-align: center }
.call-grid td.mark { background: color-mix(in srgb, var(--fill) 70%, transparent) }
.dot { display: inline-block; position: relative; width: 0.9rem; height: 0.9rem; border-radius: 50%; background: var(--mark); vertical-align: middle }
.bad > .dot.is-cleared { background: none; box-shadow: inset 0 0 0 2px var(--input) }

/* The names stay in front as the grid scrolls, so with their cell's padding they get half of it at most. */
.call-grid { container-type: inline-size }
.call-grid .part { width: max-content; max-width: calc(50cqi - 2rem); white-space: normal; overflow-wrap: anywhere }
@media (max-width: 56rem) {
  .call-grid th:first-child { width: 0 }
  .call-grid .period { display: block; max-width: 7rem; font-size: 0.75rem }
}

/* Looking back */
.row-link + .badge { margin-inline-start: 0.5rem; vertical-align: baseline }
.round-result { padding-block: 0.3rem }
.squares { display: inline-flex; gap: 3px; vertical-align: middle }
.square { position: relative; display: inline-grid; place-items: center; width: 1.15rem; height: 1.15rem; border-radius: 4px; font-size: 0.75rem; font-weight: 700; line-height: 1; text-decoration: none }
.square.is-cause { color: var(--ink); background: var(--fill) }
.square.is-cause::before { content: "!" }
.square.is-suspect { color: var(--ink); background: var(--fill); border: 1px solid var(--mark) }
.square.is-suspect::before { content: "?" }
.square.is-untried { border: 1px dashed var(--mark) }
.square.is-cleared { background: color-mix(in srgb, var(--mark) 60%, transparent) }
.legend, .legend > span { display: flex; flex-wrap: wrap; align-items: center; gap: 0.35rem 1rem; max-width: none; color: var(--muted-foreground); font-size: 0.8125rem }
.legend > span { gap: 0.35rem }
