@import "stet/look";

/* Glacier blue, so that red and amber are left for what needs attention. */
@palette { color: #0a6aa8; gray: cool }

:root { --font-size: 15px; --red: light-dark(#c0261d, #ff8078); --amber: light-dark(#b86a00, #f5b544); --green: light-dark(#187a48, #5fd39a) }

.me { --gap: 0.5rem; flex-wrap: nowrap; color: inherit; text-decoration: none; line-height: 1.2 }
.me small { display: block; color: var(--muted-foreground) }

.narrow > form, form > .alert { max-width: none }
label input[role=combobox] { width: 100% }
.pair { display: grid; grid-template-columns: repeat(auto-fit, minmax(13rem, 1fr)); gap: 1rem; align-items: start }

.sign-in { width: min(100% - 2rem, 25rem); margin: 10vh auto 0 }
.emblem { width: 2.5rem; height: 2.5rem; color: var(--primary-text) }
.handover { padding: 0.75rem; overflow-wrap: anywhere; user-select: all }
.signed-out { visibility: hidden }
.sign-in-again { width: 28rem; border: 0; background: none; box-shadow: none }
.sign-in-again[open] { display: grid; gap: 1rem }
.sign-in-again > .row { order: -1 }
.sign-in-again > .sign-in { width: 100%; margin: 0 }
.sign-in-again::backdrop { background: var(--background) }

.generator-settings small { display: block; color: var(--muted-foreground) }

/* The board */

.banner { display: flex; flex-wrap: wrap; align-items: center; gap: 0.75rem 1rem; padding: 1rem 1.25rem; border-radius: var(--radius); background: #0c2b45; color: #fff }
.banner.alarm { background: #9c1c16 }
.banner > svg { width: 2rem; height: 2rem; flex: none }
.banner hgroup { flex: 1 1 14rem }
.banner hgroup p { color: #ffffffd9 }
.banner button { background: #fff; color: #15202b }
.banner.alarm button { border: 1px solid #ffffff99; background: none; color: #fff }
.banner.alarm button:hover { background: #ffffff26 }
.clock-warning, .vital-warning { max-width: none; font-weight: 600 }

.eyebrow { font-size: 0.8rem; font-weight: 600; letter-spacing: 0.06em; text-transform: uppercase; color: var(--muted-foreground) }
.headline { color: var(--muted-foreground) }
.gauge .headline strong { margin-inline-end: 0.25rem }
.headline span { display: block }
.headline strong { font-size: clamp(1.75rem, 5vw, 2.5rem); line-height: 1.1; letter-spacing: -0.02em; font-variant-numeric: tabular-nums; color: var(--foreground) }

.panels { display: grid; grid-template-columns: repeat(auto-fit, minmax(min(100%, 24rem), 1fr)); gap: 1.5rem 2rem }
.panels > section { margin: 0; min-width: 0 }
.panels > .card { --gap: 0.75rem }
.panels > :not(.card) { display: grid; gap: 1rem; align-content: start }
.panels > :not(.card) > * { margin: 0 }

.next { border: 2px solid var(--primary) }
.next:has(.danger) { border-color: var(--red) }
.next .action { margin-top: auto; gap: 0.5rem }
.next .action > * { width: 100% }
.next .action small { color: var(--muted-foreground) }
/* This is pressed in a hurry, and perhaps with gloves on. */
.next button { min-height: 3.25rem; font-size: 1.1rem; white-space: normal }

.steps ol { display: grid; gap: 0.75rem; padding: 0; list-style: none }
.steps li { display: flex; gap: 0.75rem; margin: 0 }
.steps small { display: block; color: var(--muted-foreground) }
.steps .off strong { color: var(--red) }
.step-number { flex: none; display: grid; place-items: center; width: 1.75rem; height: 1.75rem; border-radius: 50%; background: var(--muted); font-size: 0.85rem; font-weight: 600 }

.gauge { --hatch: repeating-linear-gradient(135deg, var(--amber) 0 4px, transparent 4px 7px) }
.gauge.over { border-color: var(--red) }
.gauge.over :is(.eyebrow, .headline strong) { color: var(--red) }
.gauge .bar { position: relative; display: flex; height: 1.75rem; overflow: hidden; border-radius: 0.375rem; background: var(--muted) }
.gauge .bar span { flex: none; transition: width 0.4s }
.gauge .bar .running { background: var(--primary); box-shadow: inset -1px 0 var(--card) }
.gauge .bar .held { background: var(--hatch) }
.gauge .bar .excess { position: absolute; inset: 0 0 0 auto; background: var(--red) }
.starting { display: flex; flex-wrap: wrap; justify-content: space-between; gap: 0 1rem }
.starting small { color: var(--muted-foreground); font-variant-numeric: tabular-nums }
.legend { display: flex; flex-wrap: wrap; justify-content: space-between; gap: 0.5rem 1rem }
.legend dt { font-size: 0.85rem; color: var(--muted-foreground) }
.legend dd { font-weight: 600; font-variant-numeric: tabular-nums }
.legend dt[class]::before { content: ""; display: inline-block; width: 0.7rem; height: 0.7rem; margin-inline-end: 0.35rem; border-radius: 2px; background: var(--primary) }
.legend dt.held::before { background: var(--hatch) }

.freeze-order ol { display: grid; gap: 0.9rem; padding: 0; list-style: none }
.freeze-order li { --tone: var(--primary-text); display: grid; grid-template-columns: 1fr auto; gap: 0.2rem 1rem; margin: 0 }
.freeze-order .at-risk { --tone: var(--red) }
.freeze-order .heated { --tone: var(--green) }
.freeze-order .countdown { font-weight: 600; font-variant-numeric: tabular-nums; text-align: end }
.freeze-order li:not(.cooling) .countdown { color: var(--tone) }
.freeze-order small { color: var(--muted-foreground) }
.freeze-order small + small { text-align: end }
.freeze-order .given-up { --tone: var(--muted-foreground) }
.freeze-order li:has(button) { grid-template-columns: 1fr fit-content(40%); column-gap: 0.6rem }
.freeze-order button { grid-area: 1 / 3 / 4; align-self: center; width: 5.5rem; min-height: 2.75rem; padding-inline: 0 }
.warmth { grid-column: 1 / -1; height: 0.4rem; border-radius: 1rem; background: var(--muted); overflow: hidden }
.warmth span { display: block; height: 100%; background: var(--tone) }

.outlook button { min-height: 2.75rem }
.outlook .list { max-width: 36rem }
.outlook .when { flex: none; text-align: end }

:is(.outlook, .breakers) > header { justify-content: space-between }
.breakers > header > :last-child { flex: 0 1 18rem }
.breakers .status { white-space: normal }
.breakers .status:is(.success, .warning) { padding: 0.2rem 0.7rem; border-radius: 1rem; font-weight: 600; background: color-mix(in srgb, var(--green) 16%, transparent) }
.breakers .status.warning { background: color-mix(in srgb, var(--amber) 18%, transparent) }
.breakers td small { display: block; color: var(--muted-foreground) }
.breakers .record .row { flex-wrap: nowrap }
.undo { min-height: 2.75rem; min-width: 5.5rem }
/* A phone has no room for a third button, even on its side, so Undo gets a line of its own. */
@media (width < 64rem) {
  .breakers .record .row:has(.undo) { flex-wrap: wrap }
  .undo { flex-basis: 100% }
}
.offer { color: var(--primary-text) }

/* The log */

.load-chart { display: grid; grid-template-columns: auto 1fr; gap: 0.5rem 0.75rem; margin: 2rem 0 }
.load-chart :is(figcaption, .along) { grid-column: 2 }
.load-chart svg { width: 100%; height: 12rem; overflow: visible; border-bottom: 1px solid var(--border) }
.load-chart path { stroke-width: 2; vector-effect: non-scaling-stroke }
.load-chart .area { fill: color-mix(in srgb, var(--primary) 18%, transparent) }
.load-chart .load { stroke: var(--primary-text); fill: none }
.load-chart .limit { stroke: var(--red); stroke-dasharray: 6 4; fill: none }
.axis { display: flex; justify-content: space-between; gap: 1rem; font-size: 0.8rem; color: var(--muted-foreground) }
.axis.up { flex-direction: column; margin-block: -0.6em; text-align: end }
