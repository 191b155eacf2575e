/* The border is an airmail envelope's. */
.poster {
  width: 100%;
  max-width: 52rem;
  margin-inline: auto;
  padding: clamp(1rem, 4vw, 2.75rem);
  border: 10px solid;
  border-image: repeating-linear-gradient(-45deg, #b3202c 0 18px, var(--card) 18px 30px, var(--airmail) 30px 48px, var(--card) 48px 60px) 10;
  background: var(--card);
  print-color-adjust: exact;
}

.poster :global(p) { max-width: none }
header { display: grid; gap: .625rem; margin-bottom: 1.5rem; text-align: center }
.office { font-size: .8125rem; font-weight: 700; letter-spacing: .16em; text-transform: uppercase; color: var(--airmail) }
h1 { font-size: clamp(2rem, 6vw, 3.5rem); line-height: 1.05; color: var(--primary-text) }
h1 em { display: block; margin-top: .25rem; font-size: .6em; font-weight: 400; color: var(--foreground) }
.notice { margin-bottom: 1.25rem; padding: .75rem 1rem; text-align: center; white-space: pre-line; background: var(--muted) }
footer { padding-top: 1rem; border-top: 1px solid var(--border); font-size: .8125rem; text-align: center; color: var(--muted-foreground) }

ol, ul { margin: 0; padding: 0; list-style: none }
li { margin: 0 }
.group { display: grid; grid-template-columns: 12.5rem 1fr 5rem; gap: .5rem 1rem; align-items: start; padding-block: .875rem; border-top: 1px solid var(--border); break-inside: avoid }
.group ul { display: grid; grid-template-columns: repeat(auto-fit, minmax(9rem, 1fr)); gap: .375rem .75rem }
/* A grid would keep a line to its column, even when it has the row to itself. */
.group .with-classes { display: flex; flex-wrap: wrap }
.with-classes li { flex: 1 1 12rem }
.group .warned, .group li:has(.changed) { grid-column: 1 / -1; flex-basis: 100% }
h3 { margin: 0; font: 700 1.75rem/1.15 var(--font-heading) }
h3 small { display: block; font: 700 .75rem/1.5 var(--font-sans); letter-spacing: .12em; text-transform: uppercase; color: var(--primary-text) }
.name { margin-inline-end: .5rem; font-size: 1.125rem }
.mail-class { font-size: .75rem; font-weight: 700; letter-spacing: .06em; text-transform: uppercase; white-space: nowrap; color: var(--airmail) }
.warned { padding: .375rem .75rem; border-inline-start: 4px solid var(--primary-text); background: light-dark(#fff3cf, #3b2f10) }
.warned small { display: block; color: var(--foreground) }
.caution { display: inline-flex; gap: .25rem; align-items: center; font-size: .875rem; vertical-align: -.1em; color: var(--primary-text) }
.changed { display: inline-block; padding: 0 .5rem; border: 1px solid; border-radius: 1rem; font-size: .75rem; font-weight: 600; color: var(--airmail) }
.pointer { display: block; font-size: .875rem; color: var(--airmail) }
.countdown { text-align: end; font-size: .8125rem; color: var(--muted-foreground) }
.past :is(h3, small, .name, .mail-class) { color: var(--muted-foreground) }

@media screen and (max-width: 40rem) {
  .group { grid-template-columns: 1fr auto }
  .group ul { grid-area: 2 / 1 / 3 / 3 }
}

@media print {
  /* Each sheet has a whole border of its own, with room inside it. */
  .poster { padding: 1.5rem; box-decoration-break: clone }

  /* A browser repeats a table's header on each sheet that the table runs on to, so the date is one.
     The first names are pulled up beside it. */
  .group { display: table; width: 100%; margin-bottom: .5rem; padding-block: .5rem 0 }
  .date { display: table-header-group; break-inside: avoid }
  h3 { width: 12.5rem; min-height: 3.25rem }
  .group ul { margin: -3.25rem 0 0 13.5rem }
  .group li { break-inside: avoid }
}
