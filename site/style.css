@import "stet/look";

/* The build works out the page's colors from this one. */
@palette { color: #1d4477; gray: cool }

:root { --font-heading: "Iowan Old Style", "Palatino Linotype", Palatino, Charter, Georgia, serif; --radius: 6px }

/* Money has one color for each state, wherever it's drawn. */
:root { --usable: light-dark(#2b5c9c, #79a9ea); --trimmed: #d9a33a; --released: light-dark(#2f9468, #52c495) }

/* Signing in */
.doorway { display: grid; grid-template-columns: 1fr 1fr; min-height: 100dvh }
.doorway > aside { display: grid; align-content: center; gap: 1.25rem; padding: clamp(1.5rem, 6vw, 6rem); background: #12294a; color: #c9d7ea; font-size: 1.1rem }
.doorway > aside svg { width: 3rem; height: 3rem; color: #e2b75c }
.doorway > aside p { margin: 0 }
.doorway .name { font: 600 clamp(1.75rem, 4vw, 3rem) / 1.1 var(--font-heading); color: white }
.doorway > main { width: 100%; max-width: 27rem; margin: auto; padding: 1.5rem }
@media (max-width: 48rem) { .doorway { grid-template-columns: 1fr; align-content: start } }

.refusal { max-width: 30rem; margin: 15vh auto 0 }
.refusal h1 { font-size: 1.4rem }
.sign-in { width: 100%; max-width: 24rem; margin-inline: auto }
.signed-out { visibility: hidden }
.sign-in-again { width: 26rem; border: 0; background: none; box-shadow: none }
.sign-in-again[open] { display: grid; gap: 1rem }
.sign-in-again > .row { order: -1 }
.sign-in-again::backdrop { background: var(--background) }
fieldset[name=code] { display: contents }

/* The frame */
.me { flex-wrap: nowrap; justify-content: space-between }
.me > a { display: flex; align-items: center; gap: .5rem; min-width: 0; color: inherit; text-decoration: none; line-height: 1.25 }
.me small { display: block; color: var(--muted-foreground) }
.short-form { max-width: 36rem }
hgroup > p { color: var(--muted-foreground) }

/* A total is never broken or cut off, so figures that don't fit side by side go under each other. */
.stats { display: flex; flex-wrap: wrap }
.stats > div { flex: 1 1 8rem; min-width: min-content }
.stats .names { overflow-wrap: anywhere }
@media (max-width: 24rem) { .stats > div > dd:first-of-type { font-size: 1.4rem } }

/* Bars */
.bar { position: relative; display: flex; gap: 1px; height: 6px; margin-top: .4rem }
.bar > span { min-width: 2px; border-radius: 2px }
.usable { background: var(--usable) }
.released { background: var(--released) }
.trimmed { background: repeating-linear-gradient(135deg, var(--trimmed) 0 4px, color-mix(in srgb, var(--trimmed) 45%, transparent) 4px 7px) }
.key { display: inline-flex; align-items: center; gap: .4em }
.key > i { flex: none; width: .7em; height: .7em; border-radius: 2px }

/* The overview */
.headline { --usable: #8fb8f0; container-type: inline-size; display: grid; gap: .9rem; padding: clamp(1.25rem, 3vw, 2rem); border-radius: 10px; background: #12294a; color: #c9d7ea; print-color-adjust: exact }
.headline p { margin: 0 }
.headline h2 { margin: 0; font: 500 .8rem var(--font-sans); letter-spacing: .08em; text-transform: uppercase; color: #e2b75c }
/* Twelve digits fit across the box at 10cqi, even in a wide font. */
.headline .total { font: 600 min(clamp(2rem, 6vw, 3.5rem), 10cqi) / 1.15 var(--font-heading); font-variant-numeric: lining-nums; color: white }
.headline .totals { display: flex; flex-wrap: wrap; justify-content: space-between; gap: 1rem 3rem }
.headline .admitted a { color: white }
.headline .bar { height: 22px; border-radius: 2px; background: #ffffff14 }
.headline .target { width: 2px; background: white }
.bar > .target { position: absolute; inset-block: -6px }
.key > .target { height: 1em }
.headline .row { --gap: 1.25rem; font-size: .85rem }

.candidates { margin: 0; padding: 0; list-style: none }
.candidates > li { display: flex; flex-wrap: wrap; align-items: center; gap: .5rem 2rem; margin: 0; padding-block: .75rem }
.candidates > li + li { border-top: 1px solid var(--border) }
.candidates > li > div { flex: 1 1 18rem; min-width: 0 }
.candidates small { display: block; color: var(--muted-foreground) }
.candidates dl { display: flex; flex: 0 1 26rem; flex-wrap: wrap; gap: .25rem .75rem; margin: 0; text-align: end }
.candidates dl > div { flex: 1 }
.candidates dt { display: flex; justify-content: end; font-size: .8rem; font-weight: 400; color: var(--muted-foreground) }
.candidates dd { margin: 0; font-weight: 600; font-variant-numeric: tabular-nums }
.candidates a, td a { font-weight: 550; color: inherit; text-decoration: none }
.candidates a:hover, td a:hover { text-decoration: underline }

@media (min-width: 48rem) { .allocation td:first-child { width: 36%; padding-block: .6rem } }
.rounds { display: grid; gap: .6rem; margin: 0; padding: 0; list-style: none; counter-reset: round }
.rounds > li { position: relative; margin: 0; padding-inline-start: 2.25rem }
.rounds > li::before { counter-increment: round; content: counter(round); position: absolute; inset-inline-start: 0; width: 1.5rem; border-radius: 50%; background: var(--muted); font-size: .8rem; line-height: 1.5rem; text-align: center }
.rounds > li:last-child::before { content: "✓"; background: var(--released); color: var(--background) }

/* The list of investors */
.under { display: block; color: var(--muted-foreground) }
.under.danger { color: var(--destructive) }
.stages { margin-bottom: 1rem }
.stages dd:first-of-type { font-size: 1.4rem }
@media (min-width: 48rem) { .pipeline td { padding-block: .5rem } }

/* Forms */
.form-dialog { width: 34rem }
.form-dialog .alert { margin: 0 }
.pair { display: grid; grid-template-columns: repeat(auto-fit, minmax(12rem, 1fr)); gap: 1rem; align-items: start }
.hint { display: block; margin-top: .25rem; color: var(--muted-foreground) }

/* One investor */
h1, td.wrap, .terms .long dd, .sum .part dt, .facts dd, .candidates a { overflow-wrap: anywhere }
.dossier { --column-width: 22rem; align-items: stretch }
.card.stack { align-content: start }
.card > .row:empty { display: none }
.terms { display: flex; flex-wrap: wrap; gap: 1rem; margin: 0 }
.terms > div { flex: 2 1 6rem }
.terms > .promised { flex-grow: 3 }
.terms dt { font-size: .85rem; font-weight: 400; color: var(--muted-foreground) }
.terms dd { margin: 0; font: 600 1.5rem / 1.3 var(--font-heading); font-variant-numeric: lining-nums }
.terms > .long { flex: 0 0 100% }
.terms .long dd { font: inherit; white-space: pre-wrap }
.terms > div > dd.was { font: .85rem / 1.4 var(--font-sans); color: var(--muted-foreground) }
.verdict { display: flex; flex-wrap: wrap; align-items: center; gap: .4rem .6rem }
blockquote { flex-basis: 100%; margin: .25rem 0 0; padding: .45rem .75rem; border: 0; border-radius: var(--radius); background: var(--muted); color: inherit; white-space: pre-wrap; overflow-wrap: anywhere }

.others { background: light-dark(#b9c4d3, #4a586c) }
.bar.tall { height: 14px }
.sum { display: grid; gap: .45rem; margin: 0 }
.sum > div { display: flex; flex-wrap: wrap; align-items: start; gap: 0 1rem }
.sum dt { flex: 1; font-size: inherit; font-weight: inherit; color: inherit }
.sum dd { flex: none; margin: 0; margin-inline-start: auto; font-variant-numeric: tabular-nums }
.sum .part, .sum .under { padding-inline-start: 1.1rem; font-size: .85rem; color: var(--muted-foreground) }
.sum .result { padding-top: .5rem; border-top: 1px solid var(--border); font-weight: 650 }

.steps { display: grid; grid-template-columns: repeat(4, 1fr) auto; gap: 4px }
.steps > button { padding: .5rem .25rem .4rem 0; border-top: 5px solid var(--border); border-radius: 0; opacity: 1; color: var(--muted-foreground); text-align: start; white-space: normal; align-self: start }
.steps > button:disabled { cursor: default }
.steps > button:enabled:hover { border-color: color-mix(in srgb, var(--usable) 55%, var(--border)); color: var(--foreground) }
.steps > .passed, .steps > [aria-current] { border-color: var(--usable) }
.steps > [aria-current] { font-weight: 650; color: var(--foreground) }
.steps > .exit { margin-inline-start: clamp(0px, 2vw, 1.5rem) }
.steps > .exit[aria-current] { border-color: var(--destructive) }
@media (max-width: 30rem) { .steps { font-size: min(.8rem, 3.5vw) } }

.facts { display: grid; gap: .75rem; margin-block: 0 1rem }
.facts dt { font-size: .85rem; font-weight: 400; color: var(--muted-foreground) }
.facts dd { margin: 0 }

/* Histories */
.timeline { margin-block-end: 0; padding: 0; list-style: none }
.timeline > li { display: flex; flex-wrap: wrap; align-items: start; gap: .25rem .75rem; margin: 0; padding-block: .7rem }
.timeline > li + li { border-top: 1px solid var(--border) }
.timeline > li > div { flex: 1 1 14rem; min-width: 0; overflow-wrap: anywhere }
.timeline p { margin: 0 }
.timeline a { font-weight: 550; color: inherit; text-decoration: none }
.timeline a:hover { text-decoration: underline }
.timeline blockquote { width: fit-content; margin-block: .35rem }
.timeline .change { margin-inline-start: auto; text-align: end; font-variant-numeric: tabular-nums }
.note-form { max-width: none; display: grid; grid-template-columns: 1fr auto; align-items: start; gap: .5rem }
.note-form textarea { width: 100%; min-height: 0 }

.people > li { align-items: center; gap: .75rem }

/* Counsel's desk */
.pending { display: grid; grid-template-columns: repeat(auto-fill, minmax(min(24rem, 100%), 1fr)); gap: 1rem }
.pending h3 { margin: 0 0 .35rem; font-size: 1.05rem; overflow-wrap: anywhere }
.pending h3 a { color: inherit; text-decoration: none }
.pending h3 a:hover { text-decoration: underline }
.stake { margin: 0; font-size: .9rem }
.to-do { padding-inline: .45rem; border-radius: 1rem; background: var(--primary); color: var(--primary-foreground) }

/* Closings */
.draft > .row > h2 { margin: 0 }
.annulled h2 > .badge { vertical-align: middle; font-family: var(--font-sans) }
.annulled .stats > div > dd:first-of-type { color: var(--muted-foreground); text-decoration: line-through }
.kind { margin-inline-start: .25rem }
.holdups { margin-block: .5rem 0; overflow-wrap: anywhere }

/* What if. Its headline is pale and dashed, so that a picture of it isn't taken for the real total. */
.what-if { display: grid; grid-template-columns: minmax(0, 1fr); align-items: start; gap: 1.5rem }
@media (min-width: 80rem) { .what-if { grid-template-columns: 19rem minmax(0, 1fr) } }
.what-if .card { --gap: .7rem }
.what-if .card .row { --gap: .35rem }
.what-if .pair { grid-template-columns: 1fr 1fr; margin-bottom: .75rem }
.what-if .alert { max-width: none }
.what-if .stale > * { opacity: .6; transition: opacity .2s .15s }

/* The total stays in view while the boxes are ticked. */
.choices { position: relative; max-height: max(14rem, 100dvh - 23rem); margin-inline: -.25rem; padding: .6rem .25rem; overflow-y: auto; border-block: 1px solid var(--border); gap: .7rem }
@media (width < 80rem) {
  .what-if > .outcome { display: contents }
  .outcome > .headline { order: -1 }
  .choices { max-height: 40dvh }
}

.choice { display: flex; align-items: start; gap: .6rem; font-weight: 400 }
.choice > input { flex: none; margin-top: .2rem }
.headline.imagined { --usable: inherit; border: 1.5px dashed var(--usable); background: var(--card); color: var(--muted-foreground) }
.headline.imagined :is(h2, .total) { color: var(--primary-text) }
