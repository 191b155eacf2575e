@import "stet/look";

/* Pillar-box red, with airmail blue for transport. */
@palette { color: #b3202c; gray: warm }

:root {
  --airmail: light-dark(#1f4788, #8fb4f0);
  --font-heading: Georgia, "Liberation Serif", serif;
}

main { overflow-wrap: anywhere }
.with-icon { display: inline-flex; gap: .375rem; align-items: center; vertical-align: middle }
.with-icon svg { flex: none; color: var(--airmail) }
.pair { display: grid; grid-template-columns: repeat(auto-fit, minmax(9rem, 1fr)); gap: 1rem; align-items: start }
.two-lines { display: grid; gap: .125rem; white-space: normal }
.class-choices { --gap: 1.5rem }
.route-fields { --gap: .5rem }
.route-leg { display: flex; flex: 1; gap: .5rem; align-items: center; justify-content: space-between }
.preview { padding: .625rem .875rem; border-radius: var(--radius); background: var(--muted) }
.poster-tools { display: flex; gap: .5rem; width: 100%; max-width: 52rem; margin-inline: auto }
.poster-tools input { flex: 1; min-width: 0; max-width: none }
.alert { max-width: none }
.changes .preview { margin-top: .5rem }
.journey-panel { display: grid; grid-template-columns: minmax(0, 1fr); gap: 1.5rem }
.short-form { max-width: 32rem }
.inline-form { display: flex; flex-wrap: wrap; gap: .75rem; align-items: end }
.inline-form > button { align-self: end }
.badge.waiting { color: var(--primary-foreground); background: var(--primary) }

.moves { display: grid; gap: .25rem; margin: .375rem 0 0; padding: 0; list-style: none; font-size: .875rem }
.moves:first-child { margin-top: 0 }
.moves li { display: flex; flex-wrap: wrap; gap: 0 1rem; justify-content: space-between }
.date-change { display: inline-flex; flex-wrap: wrap; gap: .125rem .5rem; align-items: center }
.date-change del { color: var(--muted-foreground); background: none }
.date-change ins { font-weight: 600; text-decoration: none; background: none }

.preview h3 { margin: .75rem 0 0; font: 600 1em var(--font-sans) }
.due-date { margin-block: .5rem .25rem; font-weight: 600; color: var(--airmail) }
.departures span { white-space: nowrap }
.list small { white-space: normal }
.correction > li { flex-wrap: wrap; row-gap: .25rem }
.correction > li > div { flex: 1 1 14rem }

@media print {
  .screen-only { display: none }
  main { padding-bottom: 0 } /* It could run on to a sheet of its own. */
}

.sign-in { width: 100%; max-width: 24rem; margin-inline: auto }
.signed-out { visibility: hidden }
.sign-in-again { width: 26rem; border: 0; background: none; box-shadow: none }
.sign-in-again[open] { display: grid; gap: 1rem }
.sign-in-again > .row { order: -1 }
.sign-in-again::backdrop { background: var(--background) }
