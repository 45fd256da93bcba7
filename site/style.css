@import "stet/look";

/* The blue of a site plan, on paper that's a little warm. */
@palette { color: #1f4e8c; gray: warm }

:root { --font-heading: "Iowan Old Style", Charter, "Bitstream Charter", Cambria, Georgia, serif }

.narrow-form { max-width: 28rem }
.waiting-firm { min-width: min(22rem, 100%) }  /* Its badges need the room. */

/* Signing in */
.welcome {
  display: grid;
  grid-template-columns: repeat(auto-fit, minmax(min(20rem, 100%), 1fr));
  align-content: center;
  align-items: center;
  gap: 2rem 4rem;
  max-width: 62rem;
  min-height: 100dvh;
  margin-inline: auto;
  padding: 1.5rem;
}
.welcome h1 { font-size: clamp(1.75rem, 4vw, 2.6rem); line-height: 1.15 }
.welcome .brand { display: flex; align-items: center; gap: 0.5rem; font-weight: 600; color: var(--primary-text) }
.welcome ol { display: grid; gap: 0.6rem; font-size: 1.05rem; color: var(--muted-foreground) }
.welcome b { color: var(--foreground) }
.sign-in { width: 100%; max-width: 24rem; margin-inline: auto }
.signed-out { visibility: hidden }
.sign-in-again { width: 26rem; border: 0; background: none; box-shadow: none }
.sign-in-again[open] { display: grid; gap: 1rem }
.sign-in-again > .row { order: -1 }
.sign-in-again::backdrop { background: var(--background) }
fieldset[name=code] { display: contents }

/* Lines */
.wide-form { max-width: none }
.prose { max-width: 70ch; white-space: pre-line; overflow-wrap: anywhere }
.figure { text-align: end; font-variant-numeric: tabular-nums }
.line-name { display: flex; padding-block: 0.15rem; gap: 0.6rem; overflow-wrap: anywhere }
.line-number { flex: none; min-width: 1.2em; color: var(--muted-foreground); font-weight: 400; font-variant-numeric: tabular-nums }
.line-fields { display: grid; flex: 1; grid-template-columns: 1.5rem 1fr 8.5rem 7rem 8rem 7.5rem 7.5rem 2.25rem; align-items: baseline; gap: 0.5rem }
.line-fields :is(input, select) { width: 100% }
.line-fields > button { align-self: start }
.line-headings { margin-block-end: -0.75rem; padding-inline: 2.75rem 0.5rem; font-size: 0.875rem; color: var(--muted-foreground) }
@media (max-width: 64rem) {
  .line-headings { display: none }
  .line-fields { grid-template-columns: 1.25rem 1fr 1fr 2.25rem }
  .line-fields > :nth-child(2) { grid-column: 2 / -1 }
  .line-fields > :is(:nth-child(3), :nth-child(5), :nth-child(6)) { grid-column: 2 }
  .line-fields > button { grid-column: 4 }
}

/* A tender */
h1 { overflow-wrap: anywhere }
.form-dialog { width: 30rem }
.form-dialog > h2 { margin-block-end: 0.75rem }
.choices label { overflow-wrap: anywhere }
.choices small { display: block }
.history { display: grid; gap: 0.9rem; padding: 0; list-style: none }
.history li { padding-inline-start: 0.9rem; border-inline-start: 2px solid var(--border); overflow-wrap: anywhere }
.history li:first-child { border-color: var(--primary) }
.history p { margin: 0 }
hgroup > .row { margin-block-start: 0.5rem }

/* A panel says where things stand, in a headline and a sentence. */
.panel { --tone: var(--primary-text); display: flex; flex-wrap: wrap; align-items: center; gap: 0.75rem 1rem; padding: 1.1rem 1.25rem; border-radius: var(--radius); background: var(--selected) }
.panel.caution { --tone: var(--warning); background: var(--warning-soft) }
.panel.settled { --tone: var(--success); background: var(--success-soft) }
.panel > svg { flex: none; width: 1.75rem; height: 1.75rem; color: var(--tone) }
.panel > div { flex: 1 1 14rem; min-width: 0; overflow-wrap: anywhere }
.panel h2 { margin: 0; font: 600 1.25rem/1.3 var(--font-heading) }
.panel p { margin: 0.2rem 0 0; white-space: pre-line }

/* Pricing */
.entry { display: inline-grid; justify-items: end; white-space: normal }
.entry input { width: 8.5rem; scroll-margin-block: 9rem }
.entry .field-error { max-width: 11rem }
.amount { display: inline-block; min-width: 6rem }
form .prose { margin: 0 }
.total-bar { position: sticky; inset-block-end: 0; z-index: 2; align-items: center; padding-block: 0.75rem; background: var(--background) }
@media (max-width: 48rem) {
  .total-bar { inset-block-end: 3.5rem }  /* The nav is at the bottom here. */
  .bid-total { flex-basis: 100% }
}
.bid-total { margin: 0 auto 0 0; color: var(--muted-foreground) }
.bid-total b { font: 600 1.5rem var(--font-heading); color: var(--foreground) }

/* Results */
.placed { display: flex; align-items: center; gap: 0.7rem; font-weight: 500; overflow-wrap: anywhere }
.placed small { display: block; font-weight: 400 }
.place { display: inline-grid; flex: none; place-items: center; width: 1.7rem; height: 1.7rem; border-radius: 50%; background: var(--secondary); font-size: 0.85rem; font-weight: 600 }
.place.first { background: var(--primary); color: var(--primary-foreground) }
@media (min-width: 48rem) { .standings .risk { display: inline-flex; flex-direction: row-reverse; align-items: baseline; gap: 0.5rem } }  /* The amounts then line up. */

.analysis { gap: 1.75rem }
.analysis > .columns { column-gap: 2.5rem }
.analysis > header { display: flex; flex-wrap: wrap; align-items: end; justify-content: space-between; gap: 0.75rem 2rem }
label.inline { display: flex; align-items: center; gap: 0.5rem; white-space: nowrap }
label.inline select { width: auto }
.line-name small, td .likely small { display: block }
.prices tbody :is(td, th):first-child { min-width: min(14rem, 38vw) }
.prices thead th { padding-block: 0.4rem; vertical-align: bottom; white-space: normal; color: var(--foreground) }
@media screen { .prices > * { max-height: 80dvh } }  /* The names then stay in view. */
.last-price small { display: block; width: max-content; max-width: min(12rem, 28vw); margin-inline-start: auto; white-space: normal; overflow-wrap: anywhere }
.price .badge { margin-inline-end: 0.25rem }

/* Tipping points */
.tipping tr:has([aria-pressed=true]) { --row-background: var(--selected) }
.tipping button { text-align: start }
.point small { display: block }
.point b { margin-inline-end: 0.25rem; white-space: nowrap }
.safe-range { position: relative; display: block; width: 100%; min-width: 11rem; height: 0.6rem; border-radius: 1rem; background: linear-gradient(to right, var(--below, var(--border)) 50%, var(--above, var(--border)) 50%); print-color-adjust: exact }
.safe-range.warns-below { --below: var(--warning-mark) }
.safe-range.warns-above { --above: var(--warning-mark) }
.safe-range > span { display: block; height: 100%; border-radius: inherit; background: var(--chart-1) }
.safe-range::after { content: ""; position: absolute; inset: -0.3rem auto -0.3rem calc(50% - 1px); width: 2px; background: var(--foreground) }

/* What if */
.what-if { display: grid; grid-template-columns: minmax(0, 1fr) 21rem; align-items: start; gap: 1rem 2.5rem }
.slider { display: flex; align-items: center; gap: 0.5rem }
.slider input { flex: 1; min-width: 5rem }
.slider > span { min-width: 3rem }
@media screen { .new-ranking { position: sticky; inset-block-start: 4.5rem; max-height: calc(100dvh - 5.5rem); overflow: auto } }
.new-ranking.caution { border-color: var(--warning-mark); background: var(--warning-soft) }
.new-ranking h3 { font: 600 1.25rem/1.3 var(--font-heading) }
.new-ranking [role=status] { min-height: 4.5rem }
.new-ranking li { flex-wrap: nowrap; align-items: center }
.new-ranking li > b { flex: none; align-self: center; margin-block: 0 }
.new-ranking p { margin-block: 0.25rem 0 }
@media (max-width: 56rem) {
  .what-if { grid-template-columns: minmax(0, 1fr) }
  .new-ranking { position: static; order: -1; max-height: none }
}

/* Paper */
@media print {
  .actions, .on-screen { display: none }
  .standings td { white-space: normal }
  .analysis > header, .new-ranking [role=status] { overflow-wrap: anywhere }
}
@media screen { .on-paper { display: none } }
.on-paper h3 { margin-block: 0 0.5rem; break-after: avoid }
.on-paper table { font-size: 0.8125rem }
.on-paper tr { break-inside: avoid }
.on-paper .prices :is(td, th) { width: 15%; padding-inline: 0.3rem; white-space: normal }
.on-paper .prices tr > :is(td, th):first-child { width: 25%; min-width: 7.5rem }
.on-paper .prices :is(thead th, .badge, small) { white-space: normal; overflow-wrap: anywhere }
.on-paper .last-price small { width: auto; max-width: 8rem }
