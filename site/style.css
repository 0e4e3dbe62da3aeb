@import "stet/look";

/* Lapis on limestone. The build works out the rest of the page's colors from these. */
@palette { color: #23478f; gray: warm }

:root {
  --font-heading: "Iowan Old Style", "Palatino Linotype", Palatino, Georgia, "Liberation Serif", serif;
  --radius: 6px;
  --gold: light-dark(#a9781c, #d9ae5a);
  --limestone: light-dark(#f8f3e6, #161513);
}

html, body { background: var(--limestone) }
h1, h2, .brand { font-family: var(--font-heading) }
h1 { font-size: 2rem }
h2 { font-size: 1.3rem }
.brand { font-size: 1.2rem }
.shell > header { background: var(--card); border-bottom: 2px solid var(--gold) }
.account { display: flex; text-decoration: none }

/* Small parts */
.under { display: block; color: var(--muted-foreground); font-weight: normal }
.under.warning { color: var(--warning) }
.under svg { width: 0.95em; height: 0.95em; margin-inline-end: 0.25em }
.regnal { font-family: var(--font-heading); font-size: 1.08em }
.field { display: grid; gap: 0.375rem }
.row-buttons { display: flex; justify-content: end; gap: 0.125rem }
.fields { display: grid; grid-template-columns: repeat(auto-fit, minmax(6.5rem, 1fr)); gap: 1rem; align-items: start }
.prose { max-width: 46rem; white-space: pre-line; overflow-wrap: anywhere }
.citation { font-family: var(--font-heading); font-size: 1.05rem; font-style: italic; overflow-wrap: anywhere }
.with-aside { display: grid; grid-template-columns: minmax(0, 1fr) 20rem; gap: 1.5rem; align-items: start }
section.card { display: grid; gap: 0.75rem }
section.card > *, .history p, .chart p, .chronology-card > * { margin-block: 0 }
.table-card { --background: var(--card); padding-block: 1rem }
main > header button:not(.primary, .ghost), main > header .button:not(.primary) { background: var(--card); box-shadow: 0 0 0 1px var(--border) }
main > .prose { margin-block: -0.5rem 1.5rem }
.maintainers > li, .people > li { gap: 0.75rem; align-items: center }
textarea { min-height: 3.5rem }

/* These are Stet's own, so they can't be given dir="auto": a table's search, and an unsaved draft. */
input[type=search], .draft dd { unicode-bidi: plaintext }

@media (max-width: 56rem) { .with-aside { grid-template-columns: minmax(0, 1fr) } }

/* Stet's message after a field only has buttons while it's asking "Keep mine" or "Use theirs". */
div:has(> .theirs) { display: grid; grid-template-columns: minmax(0, 1fr) }
.theirs { display: none; margin-top: 0.375rem; color: var(--destructive); overflow-wrap: anywhere }
.field-error:has(button) + .theirs { display: block }
.field-error:has(+ .theirs) { order: 1 }
.field-error:has(+ .theirs) > span:has(+ button) { display: none }

/* A quoted text only shares a line with its sentence if it fits on one. If it wraps, it fills the width. */
.quoted { display: inline-block; white-space: pre-wrap }
.quoted.several-lines { display: block }

/* Arabic is one block, with a quotation mark hanging beside its first line and another beside its last. */
.quoted:has(> bdi:dir(rtl)) { padding-inline: 0.5em; white-space: nowrap }
.quoted:has(> bdi:dir(rtl)) > span { display: inline-block; width: 0.5em }
.quoted > span:has(+ bdi:dir(rtl)) { margin-left: -0.5em; text-align: right; vertical-align: top }
.quoted > bdi:dir(rtl) { display: inline-block; max-width: 100%; white-space: pre-wrap }
.quoted > bdi:dir(rtl) + span { margin-right: -0.5em }
.several-lines > bdi:dir(rtl)::after { content: "\200b" }  /* An empty last line would have no height. */

.history { display: grid; gap: 0.75rem; max-height: 26rem; margin: 0; padding: 0; overflow: auto; list-style: none }
.history > li { margin: 0; padding-inline-start: 0.75rem; border-inline-start: 2px solid var(--border) }
.history small { color: var(--muted-foreground) }

/* Each chronology has a pigment: lapis, red ochre, malachite, orpiment, amethyst or turquoise. */
.ink-1 { --ink: light-dark(#2a55a8, #86a9f0) }
.ink-2 { --ink: light-dark(#b4482a, #ee9276) }
.ink-3 { --ink: light-dark(#2c7d55, #6cc79a) }
.ink-4 { --ink: light-dark(#a87a08, #e3bd55) }
.ink-5 { --ink: light-dark(#7b4aa3, #c29be6) }
.ink-6 { --ink: light-dark(#12808f, #5fcbd9) }
.chronology-name::before, .year-heading::before {
  content: "";
  display: inline-block;
  width: 0.62em;
  height: 0.62em;
  margin-inline-end: 0.45em;
  border-radius: 50%;
  background: var(--ink);
}

.year-heading::before { order: 1; margin-inline: 0 0.2em }

.cards { display: grid; grid-template-columns: repeat(auto-fit, minmax(17rem, 1fr)); gap: 1rem; padding: 0; list-style: none }
.chronology-card { position: relative; display: grid; grid-template-rows: auto 1fr auto; gap: 0.5rem; margin: 0 }
.chronology-card:hover { border-color: var(--gold) }
.chronology-card a { color: inherit; text-decoration: none }
.chronology-card a::after { content: ""; position: absolute; inset: 0 }

.paste { width: 40rem }
.paste-body { display: flex; flex-wrap: wrap; justify-content: end; gap: 1rem 0.5rem }
.paste-body > :not(button) { flex-basis: 100%; margin: 0 }
.paste textarea { min-height: 7rem; max-height: 12rem }
.plan { max-height: 14rem; overflow: auto }
.plan:empty { display: none }

/* An import's preview */
.file-name, .ignored, .findings td { overflow-wrap: anywhere }
.findings td { flex-basis: 100%; vertical-align: baseline }
.finding-cell { display: grid; gap: 0.375rem; justify-items: start; padding-block: 0.25rem; text-align: start }
.finding-cell dl { display: flex; flex-wrap: wrap; gap: 0.375rem 1.5rem; margin: 0 }
.finding-cell dl > div { display: block; min-width: 0 }
.finding-cell dt { color: var(--muted-foreground); font-size: 0.78rem }
.finding-cell dd { margin: 0 }
.finding-cell dd:not(:has(> .quoted)) { white-space: pre-wrap }

@media (max-width: 40rem) {
  .findings [role=tablist] { display: grid; grid-template-columns: 1fr 1fr; row-gap: 0 }
}

/* A phone's card labels each cell, which above a row's own fields would read as a blank one. */
.own-fields td:last-child::before { display: none }

/* An object */
.halves { display: grid; grid-template-columns: repeat(auto-fit, minmax(min(24rem, 100%), 1fr)); gap: 1.5rem; align-items: start }
.eyebrow { color: var(--muted-foreground); font-size: 0.75rem; font-weight: 600; letter-spacing: 0.06em; text-transform: uppercase }
.inscription { border-top: 3px solid var(--gold) }
.inscribed { font-family: var(--font-heading); font-size: 1.9rem; line-height: 1.35 }
.particulars { display: grid; grid-template-columns: 1fr; gap: 0.75rem }
.particulars > div { display: grid; gap: 0.125rem }
.particulars dd { margin: 0 }

/* Drawings along a line of years */
.chart { display: grid; margin: 0; padding: 0; list-style: none; container-type: inline-size }
.chart > li { display: grid; grid-template-columns: 10.5rem minmax(0, 1fr); gap: 0.25rem 1rem; align-items: center; margin: 0; padding-block: 0.75rem; border-top: 1px solid var(--border) }
.chart a { color: inherit; text-decoration: none; overflow-wrap: anywhere }
.chart a:hover { text-decoration: underline }
.chart .year { display: block; font-family: var(--font-heading); font-size: 1.3rem; line-height: 1.3 }
.chart > .scale-row { padding-block: 0 }
.caption { display: flex; flex-wrap: wrap; gap: 0.125rem 0.5rem; align-items: center; color: var(--muted-foreground); font-size: 0.85rem }
.caption:has(> svg) { flex-wrap: nowrap }
.caption > svg { flex: none }
.track { position: relative; height: 1.5rem; background: linear-gradient(var(--border), var(--border)) center / 100% 1px no-repeat }
.track > span { position: absolute; min-width: 4px; border-radius: 2px; print-color-adjust: exact }
.track > .reign { inset-block: 0.4rem; background: color-mix(in srgb, var(--ink) 28%, var(--card)) }
.track > .mark { inset-block: 0.15rem; background: var(--ink) }
.track > .flagged { border: 2px solid var(--ink); min-width: 7px; background: var(--card) }
.scale { position: relative; grid-column: -2; height: 1.6rem; color: var(--muted-foreground); font-size: 0.72rem }
.scale > span { position: absolute; padding-top: 0.45rem; translate: -50%; white-space: nowrap; background: linear-gradient(currentColor, currentColor) top / 1px 0.3rem no-repeat }
@container (max-width: 30rem) {
  .chart > li { grid-template-columns: minmax(0, 1fr) }
  .scale { height: 2.4rem }
  .scale > span { width: min-content; white-space: normal; text-align: center; line-height: 1.2 }
}
.strand { display: grid; grid-column: -2; grid-template-columns: 7rem minmax(0, 1fr); align-items: center }
.strand small { color: var(--ink); font-size: 0.78rem; line-height: 1.35 }
.strand .track { height: 0.85rem; background: none }
.timeline > li:not(.scale-row) { padding-block: 0.45rem }

/* Comparing two objects */
.pickers { align-items: stretch }
section.picker { grid-template-columns: auto minmax(0, 1fr) auto; align-items: center; min-height: 5.75rem }
.picker p { margin: 0 }
/* On a phone, a search field's icons would cut its placeholder short. */
.picker input { padding-inline: 0.625rem; background-image: none }
.picker input::-webkit-search-cancel-button { display: none }
.picker .regnal { font-size: 1.3rem }
.letter { display: inline-grid; flex: none; place-items: center; width: 1.6em; height: 1.6em; border: 1.5px solid var(--gold); border-radius: 50%; font-weight: 600 }
.picker > .letter { font-size: 1.25rem }
section.verdict { --tone: var(--muted-foreground); gap: 0.375rem; border-inline-start: 5px solid var(--tone) }
.verdict.agreed { --tone: var(--success); background: var(--success-soft) }
.verdict.disputed { --tone: var(--warning); background: var(--warning-soft) }
.verdict h2 { color: var(--tone); font-size: 1.6rem }
.finding { display: block }
.lane { display: grid; grid-column: -2; grid-template-columns: 10rem minmax(0, 1fr); gap: 0 0.5rem; align-items: center; padding-block: 0.125rem }
.lane > p { display: flex; flex-wrap: wrap; gap: 0.125rem 0.5rem; align-items: center }
.lane .letter { font-size: 0.75rem }
.lane > .badge { grid-column: 1 / -1; justify-self: start; margin: 0 0 0.25rem 1.7rem }
.opinions > li { grid-template-columns: 13rem minmax(0, 1fr) }
@container (max-width: 44rem) {
  .opinions > li { grid-template-columns: minmax(0, 1fr) }
}
@container (max-width: 30rem) {
  .lane { grid-template-columns: minmax(0, 1fr) }
}

/* The bar at its end stands for the knot in a cartouche's rope. */
.cartouche {
  position: relative;
  display: inline-block;
  margin-inline-end: 0.1em;
  padding: 0.08em 0.7em;
  border: 0.07em solid var(--gold);
  border-radius: 1em;
  font-family: var(--font-heading);
}
.cartouche::after {
  content: "";
  position: absolute;
  inset-block: 0;
  inset-inline-end: -0.16em;
  border-inline-end: 0.1em solid var(--gold);
}

/* Signing in */
.sign-in { width: 100%; max-width: 24rem; margin: 8vh auto 0 }
.sign-in > hgroup, .sign-in > p { display: grid; gap: 0.75rem; text-align: center }
.signed-out { visibility: hidden }
.sign-in-again { width: 26rem; border: 0; background: none; box-shadow: none }
.sign-in-again[open] { display: grid; gap: 1rem }
.sign-in-again > .row { order: -1 }
.sign-in-again::backdrop { background: var(--limestone) }
