@import "stet/look";

/* The blue of an engineering drawing. The build works out the page's other colors from it. */
@palette { color: #1d5c9e; gray: cool }

/* The frame */
.me { display: flex; align-items: center; gap: .5rem; color: inherit; text-decoration: none }
/* The lab head's five links only fit a small window's top bar with less beside them. */
@media (48rem < width < 66rem) { .shell > header nav svg, .me .wide-only { display: none } }
.cards { display: grid; gap: 1rem; grid-template-columns: repeat(auto-fill, minmax(min(19rem, 100%), 1fr)); padding: 0; list-style: none }

.narrow-card { max-width: 36rem }
.pair { display: grid; gap: 1rem; grid-template-columns: repeat(auto-fit, minmax(12rem, 1fr)) }

.count { display: inline-block; min-width: 1.5em; margin-inline-start: .35rem; padding-inline: .3rem; border-radius: 1rem; background: var(--primary); color: var(--primary-foreground); font-size: .85em; font-weight: 600; line-height: 1.5; text-align: center }

/* Logbooks */
.cards > li { margin: 0; align-content: start; --gap: .6rem }
.cards .row { min-height: 1.5rem }
.cards h2 { font-size: 1rem }
.cards h2 a { color: inherit; text-decoration: none }
.cards h2 a:hover { text-decoration: underline }
.cards:empty { display: none }
.figure { font-size: 1.25rem; font-weight: 600; letter-spacing: -.01em }
.gauge { display: flex; height: .5rem; overflow: hidden; border-radius: 1rem; background: var(--accent) }
.gauge .done { background: var(--primary) }
.gauge .pending { background: repeating-linear-gradient(-45deg, var(--primary) 0 2px, transparent 2px 5px) }
.progress-card:is(.qualified, .qualified_soon) .done { background: var(--success-mark) }
.progress-card.suspended .done { background: var(--muted-foreground) }
.details { display: grid; gap: .15rem; margin: 0; padding: 0; list-style: none; color: var(--muted-foreground); font-size: .9rem }
.details > li { margin: 0 }

/* Rigs */
.rig-card { position: relative; display: flex; flex-direction: column }
.rig-card:hover { border-color: var(--primary) }
.rig-card h2 a::after { content: ""; position: absolute; inset: 0 }
.tally { margin-top: auto; font-size: .9rem }
.outlook { display: block; white-space: pre-line }
.beside { display: flex; align-items: center; gap: .5rem }

/* Entries */
.struck { text-decoration: line-through; text-decoration-color: var(--destructive) }
.facts { display: grid; gap: 1rem; grid-template-columns: repeat(auto-fit, minmax(9rem, 1fr)) }
.facts dt { color: var(--muted-foreground); font-size: .85rem }
.facts dd { margin: 0; font-size: 1.1rem; font-weight: 550 }
.queue { display: grid; gap: .75rem; padding: 0; list-style: none }
.queue .row > hgroup { flex: 1 1 12rem }
.queue h2 { font-size: 1.05rem }
.queue h2 a { color: inherit; text-decoration: none }
blockquote { width: fit-content; max-width: 42rem; margin: 0; padding: .5rem .75rem; border-radius: var(--radius); background: var(--secondary); color: var(--foreground); white-space: pre-line; overflow-wrap: anywhere }
.timeline .deed { margin: 0 }
.alert { max-width: none }
.timeline { display: grid; padding: 0; list-style: none }
.timeline > li { position: relative; margin: 0 0 0 .3rem; padding: 0 0 1rem 1.25rem; border-inline-start: 2px solid var(--border) }
.timeline > li:last-child { padding-bottom: 0; border-color: transparent }
.timeline > li::before { content: ""; position: absolute; inset: .4rem auto auto -6px; width: 10px; height: 10px; border-radius: 50%; background: var(--primary) }
.timeline blockquote { margin-top: .35rem }

/* Corrections */
.shifts { display: grid; gap: .35rem; margin: .35rem 0 0; padding: 0; list-style: none }
.impact { --gap: .6rem; overflow-wrap: anywhere }
.headline { font-weight: 600 }
.flipped { margin-block: .5rem 0 }
.buttons { justify-content: end }
.shifts:empty { display: none }
.shifts > li { margin: 0 }

/* Who trained whom, drawn as smoke streams over a drafting grid */
.lineage { border: 1px solid var(--border); border-radius: var(--radius); background: radial-gradient(var(--border) 1px, transparent 1px) 0 0 / 18px 18px var(--card) }
.lineage svg[viewBox]:has(.person) { display: block; width: 100%; height: auto; min-height: min(13rem, 60vw); margin: 1rem auto 2.5rem }
/* A tall drawing shrinks, so that its frame fits between the window's bars with its margins and a little to spare. */
@media screen {
  .lineage svg[viewBox]:has(.person) { --room: calc(100svh - var(--look-bars) - 6rem); max-height: var(--room); min-height: min(13rem, 60vw, var(--room)) }
}
.stream, .person { transition: opacity .15s }
.lineage .faded { opacity: .18 }
.stream path { fill: none; stroke: color-mix(in oklab, var(--primary-text) 42%, transparent) }
.stream text { fill: var(--foreground); font-size: 13px; text-anchor: end }
/* Each kind of card only sets these colors. A strike's come last and set them all, so they hold for anyone. */
.person { --fill: var(--success-soft); --edge: var(--success); --name: var(--foreground); --caption: var(--detail); --detail: var(--muted-foreground); cursor: pointer }
.person.founder { --fill: var(--primary); --edge: var(--primary); --name: var(--primary-foreground); --detail: var(--primary-foreground) }
.person.training { --fill: var(--card); --edge: var(--muted-foreground) }
.person.suspended { --fill: var(--secondary); --edge: var(--destructive); --caption: var(--destructive) }
.person.delayed { --fill: var(--warning-soft); --edge: var(--warning); --name: var(--foreground); --caption: var(--warning); --detail: var(--muted-foreground) }
.person.undone { --fill: var(--destructive-soft); --edge: var(--destructive); --name: var(--foreground); --caption: var(--destructive); --detail: var(--muted-foreground) }
.person .box { fill: var(--fill); stroke: var(--edge); stroke-width: 1.25 }
/* name_rows.stet measures names at this size and weight. */
.person .name { fill: var(--name); font-size: 16px; font-weight: 600 }
.person .caption { fill: var(--detail); font-size: 12.5px }
.person .name + .caption { fill: var(--caption) }
.person .track { fill: var(--border) }
.person .progress { fill: var(--primary) }
.person.training .box { stroke-dasharray: 4 3 }
.person:is(.delayed, .undone) .box { stroke-width: 2 }
.person:is(.suspended, .delayed, .undone) .name + .caption { font-weight: 600 }
.stream.lost path { stroke: color-mix(in oklab, var(--destructive) 60%, transparent); stroke-dasharray: 7 4 }

/* Signing in */
.welcome { display: grid; grid-template-columns: repeat(auto-fit, minmax(min(20rem, 100%), 1fr)); gap: 2rem 4rem; place-content: center; align-items: center; max-width: 60rem; min-height: 100dvh; margin-inline: auto; padding: 1.5rem }
.pitch p { color: var(--muted-foreground); font-size: 1.1rem }
.pitch svg { width: 100%; height: auto; mask-image: linear-gradient(to right, transparent, #000 15% 85%, transparent) }
.smoke { fill: none; stroke: var(--primary); stroke-width: 2; opacity: .45 }
.wing { fill: var(--primary) }
.sign-in { width: 100%; max-width: 24rem; margin-inline: auto }
.signed-out { visibility: hidden }
.sign-in-again { width: 26rem; border: 0; background: none; box-shadow: none }
.sign-in-again[open] { display: grid; gap: 1rem }
.sign-in-again > .row { order: -1 }
.sign-in-again::backdrop { background: var(--background) }
