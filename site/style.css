@import "stet/look";

/* The indigo of work jackets. The build works out the page's other colors from it. */
@palette { color: #27498c; gray: warm }

:root { --font-size: 15px }

/* Signing in */
.sign-in { width: 100%; max-width: 24rem; margin-inline: auto }
.signed-out { visibility: hidden }
.sign-in-again { width: 26rem; border: 0; background: none; box-shadow: none }
.sign-in-again[open] { display: grid; gap: 1rem }
.sign-in-again > .row { order: -1 }
.sign-in-again::backdrop { background: var(--background) }
fieldset[name=code] { display: contents }

.porch { display: grid; grid-template-columns: 1fr 1fr; min-height: 100dvh }
.porch > header { display: grid; align-content: center; gap: 1rem; padding: 3rem clamp(1.5rem, 6vw, 6rem); background: #1d3566; color: #fff; font-size: 1.1rem }
.porch > header svg { width: 3rem; height: 3rem }
.porch-title { font-size: clamp(1.5rem, 3.5vw, 2.75rem); font-weight: 700; line-height: 1.15 }
.porch > main { width: 100%; max-width: 28rem; margin: auto; padding: 1.5rem }
.porch h1 { font-size: 1.35rem }

/* The frame */
.who > a { display: flex; flex: 1; align-items: center; gap: .5rem; min-width: 0; color: inherit; text-decoration: none }
.who > a > .wide-only { overflow: hidden; text-overflow: ellipsis; white-space: nowrap }
.who { flex-wrap: nowrap }

/* Parts that several screens use */
.cards { display: grid; grid-template-columns: repeat(auto-fill, minmax(min(19rem, 100%), 1fr)); gap: 1rem; padding: 0; list-style: none }
.card.stack > * { margin-block: 0 }
.alert { max-width: none }
form.card { align-content: start }
.list small { white-space: normal }
.stats dd { overflow-wrap: anywhere }
.refusal h1 { font-size: 1.25rem }
.cards > li { --gap: .6rem; align-content: start; margin: 0; overflow-wrap: anywhere }
.place { display: flex; align-items: center; gap: .4rem; color: var(--muted-foreground) }
.place svg { flex: none }
.fields-in-a-row { display: flex; flex-flow: row wrap; align-items: start; gap: 1rem; max-width: none }
.fields-in-a-row > div { flex: 1 1 11rem }
.fields-in-a-row > button { margin-top: 1.75rem }

/* The checklist */
.checklist-editor { max-width: none }
.item-fields { display: grid; flex: 1; grid-template-columns: minmax(10rem, 1fr) 3fr auto; align-items: start; gap: .75rem; padding-block: .5rem }
.item-fields textarea { min-height: 0 }
.item-fields > button { margin-top: 1.75rem }

/* This month */
.eyebrow { color: var(--muted-foreground); font-size: .9rem }
.our-visit, .our-visitors { --gap: .5rem; align-content: start; overflow-wrap: anywhere }
.our-visit h2, .our-visitors h2 { font-size: 1.75rem }
.card.stack.our-visit > .row { margin-top: .5rem }
.our-visit { border-color: var(--primary) }
.rotation { display: flex; flex-wrap: wrap; align-items: center; gap: 1rem 2rem }
.rotation > * { flex: 1 1 20rem; min-width: 0 }
.visit-choices { flex-basis: 100%; min-width: 0 }
/* A refusal goes above the button, where a phone's bar can't hide it. */
.fields-in-a-row > .visit-choices + button { order: 1; margin-top: 0 }
.visit-choices ~ .form-error { flex-basis: 100% }
.hosts { display: grid; grid-template-columns: repeat(auto-fill, minmax(min(13rem, 100%), 1fr)); align-items: end; gap: .75rem 1rem; margin-top: .75rem; overflow-wrap: anywhere }
.hosts select { width: 100%; min-width: 0 }
.visits .chosen { color: var(--foreground); font-weight: 600 }
.rings { display: grid }
.ring { width: 100%; max-height: 24rem; overflow: visible; color: var(--muted-foreground) }
.ring .arc { fill: none; stroke: currentColor; stroke-width: 2; stroke-linecap: round; stroke-dasharray: 2 6 }
.ring .done { color: var(--success) }
.ring .done .arc { stroke-width: 3; stroke-dasharray: none }
.ring .head { fill: currentColor }
.ring circle { fill: var(--card); stroke: var(--primary-text); stroke-width: 2.5 }
.ring text { fill: var(--foreground); font-size: 14px; text-anchor: middle; dominant-baseline: middle }
.ring .left { text-anchor: end }
.ring .right { text-anchor: start }
.ring .mine circle { fill: var(--primary-text) }
.ring .mine text { font-weight: 700 }

/* The sheet */
.sheet { max-width: 42rem; margin-inline: 0 auto }
.sheet form { max-width: none }
.sheet fieldset { display: grid; gap: .5rem; min-width: 0; margin: 0; padding: 0; border: 0 }
.item-title { display: flex; align-items: center; gap: .4rem; padding: 0; font-size: 1.1rem; font-weight: 600 }
.sheet fieldset p { margin: 0 }
.follow-up { padding: .4rem .6rem; border-radius: var(--radius); background: var(--muted); overflow-wrap: anywhere }
.line { --gap: .75rem }
.line textarea { width: 100%; min-height: 0 }
.marks { display: grid; grid-template-columns: repeat(5, 1fr); gap: .4rem }
.marks label { position: relative; display: grid; grid-template-columns: 1fr; justify-items: center; gap: 0; padding: .5rem 0; border: 1px solid var(--input); border-radius: var(--radius); font-size: .8rem; cursor: pointer }
.marks label:hover { background: var(--muted) }
.marks label:has(:checked) { border-color: var(--primary); background: var(--primary); color: var(--primary-foreground) }
.marks label:has(:focus-visible) { outline: 2px solid var(--ring); outline-offset: 2px }
.marks input { position: absolute; inset: 0; width: 100%; height: 100%; margin: 0; opacity: 0; cursor: inherit }
.marks b { font-size: 1.35rem }
.marks .field-error { grid-area: 2 / 1 / 3 / -1 }
.marks.verdicts { grid-template-columns: 1fr 1fr }
.marks.verdicts b { padding-block: .25rem; font-size: 1rem }
.sheet footer { align-items: center }
.sheet .form-error { scroll-margin-bottom: 5rem }  /* to clear a phone's bottom bar */
.sheet output { margin-inline-end: auto; font-weight: 600 }

/* Results */
main > header > select { width: auto }
tr:has(.ours) { --row-background: color-mix(in srgb, var(--primary) 8%, var(--background)) }
.area { display: grid; padding-block: .35rem; white-space: normal }
.area a { color: var(--primary-text); font-weight: 600 }
.area small { color: var(--muted-foreground); font-weight: 400 }
.standings { margin-top: 2rem }
.shift { position: relative; display: block; height: 1.5rem; margin-inline: .5rem; border-inline: 1px solid var(--border); background: linear-gradient(var(--border) 0 0) center / 100% 1px no-repeat }
.shift > * { position: absolute; top: 50%; translate: -50% -50% }
.shift > .span { height: 3px; translate: 0 -50%; background: color-mix(in srgb, var(--primary-text) 45%, transparent) }
.dot { display: inline-block; width: .8rem; height: .8rem; border-radius: 50% }
.dot.original { border: 2px solid var(--muted-foreground); background: var(--background) }
.dot.adjusted { background: var(--primary-text) }
.legend { max-width: none; display: flex; flex-wrap: wrap; justify-content: end; gap: .25rem 1.25rem; color: var(--muted-foreground); font-size: .85rem }
.legend .dot { margin-inline-end: .4rem; vertical-align: -.1rem }
.averages { display: grid; grid-template-columns: fit-content(45%) 1fr auto; gap: .6rem 1rem }
.averages > div { display: grid; grid-column: 1 / -1; grid-template-columns: subgrid; align-items: center }
.averages dt, .averages dd { margin: 0; overflow-wrap: anywhere }
.track { position: relative; display: block; height: .6rem; border-radius: 1rem; background: var(--muted) }
.track > span { display: block; height: 100%; border-radius: inherit; background: var(--primary-text) }

/* A report, and a team's months */
blockquote { margin: .4rem 0 0; padding-inline-start: .75rem; border-inline-start: 3px solid var(--primary-text); color: var(--foreground); white-space: pre-line; overflow-wrap: anywhere }
.idea blockquote { padding: 0; border: 0; font-size: 1.1rem }
.mark-given { display: grid; flex: none; gap: .3rem; font-weight: 600 }
.pips { display: flex; gap: 3px; margin-top: .3rem }
.pips > span { width: .8rem; height: .8rem; border-radius: 3px; background: var(--border) }
.pips > .filled { background: var(--primary-text) }
.card.stack > .trend { width: calc(100% - 2rem); height: 15rem; margin-block: .5rem 2rem; margin-inline-start: 2rem; overflow: visible }
.trend text { fill: var(--muted-foreground); font-size: .75rem }
.trend .grid { stroke: var(--border) }
.trend .level { text-anchor: end; dominant-baseline: middle }
.trend .month { text-anchor: middle }
.trend .path { stroke: var(--primary-text); stroke-width: 2.5 }
.trend .original { fill: var(--card); stroke: var(--muted-foreground); stroke-width: 2 }
.trend .adjusted { fill: var(--primary-text) }

/* Strictness */
.leanings { display: grid; gap: 2px }
.leaning { display: grid; grid-template-columns: minmax(6rem, 22%) 1fr 3rem; align-items: center; gap: .75rem; width: 100%; max-width: none; margin: 0; padding: .4rem .75rem; border-radius: var(--radius); text-align: start }
button.leaning:hover { background: var(--muted) }
button.leaning[aria-pressed=true] { background: color-mix(in srgb, var(--primary) 10%, var(--background)) }
.leaning .name { display: grid; overflow-wrap: anywhere }
.leaning .name small { color: var(--muted-foreground) }
.leaning .number { text-align: end }
.leaning .ends { display: flex; grid-column: 2; justify-content: space-between; font-size: .85rem }
.balance { position: relative; height: 2.25rem; background: linear-gradient(var(--input) 0 0) center / 1px 100% no-repeat }
.balance > span { position: absolute; inset-block: .55rem; border-radius: 0 4px 4px 0; background: var(--primary-text) }
.balance > .generous { border-radius: 4px 0 0 4px; background: #d9772b }
.method ol { display: grid; gap: .5rem; max-width: 46rem }

/* Fixes */
.filters { display: flex; gap: .75rem }
.filters > label { flex: 0 1 14rem; min-width: 0 }
.cards > .fix { display: flex; flex-direction: column }
.card.stack.fix > footer { justify-content: start; margin-top: auto; padding-top: .4rem }
.card.stack.fix > dialog { margin-block: auto }
.our-fixes .stats { grid-template-columns: repeat(3, 1fr) }
.badges { --gap: .3rem }
.finding > p, .plan > p { margin: 0 }
.plan { padding: .5rem .75rem; border-radius: var(--radius); background: var(--muted); white-space: pre-line; overflow-wrap: anywhere }

/* Ideas */
.cards > .idea { display: flex; flex-direction: column }
.card.stack.idea > footer { justify-content: start; margin-top: auto; padding-top: .4rem }
.idea button[aria-pressed=true] { background: var(--primary); color: var(--primary-foreground) }
.source { font-size: .85rem }
.borrowers { --gap: .3rem }

@media (max-width: 48rem) {
  .item-fields { grid-template-columns: 1fr auto }
  .item-fields > :nth-child(2) { grid-area: 2 / 1 / 3 / 3 }
  :is(.standings, .working) tbody tr { display: grid; grid-template-columns: repeat(4, 1fr); gap: .25rem .5rem; padding-inline: .5rem }
  :is(.standings, .working) tbody td:not(.wide-only) { display: flex; flex-direction: column; align-items: start; gap: 0; min-width: 0; padding-inline: 0; text-indent: 0 }
  :is(.standings, .working) tbody td::before { position: static; width: auto; margin: 0 }
  :is(.standings, .working) tbody td:first-child { grid-column: 1 / -1 }
  :is(.standings, .working) tbody tr::before, :is(.standings, .working) tbody tr::after { display: none }
  .working tbody tr { grid-template-columns: 2fr 1fr 1fr 1fr }
  .porch { grid-template: auto 1fr / 1fr }
  .porch > header { padding-block: 1.5rem; font-size: 1rem }
  .fields-in-a-row > button { flex-basis: 100%; margin-top: 0 }
}
