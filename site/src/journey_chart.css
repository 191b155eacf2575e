.journey { display: grid; overflow-x: auto; border: 1px solid var(--border); border-radius: var(--radius); background: var(--card) }
.stage { display: flex; min-width: max-content }
.stage + .stage { border-top: 1px solid var(--border) }
.label { position: sticky; left: 0; z-index: 1; display: grid; flex: none; width: min(14rem, 44vw); padding: .5rem .75rem; background: var(--card) }
.label small, .scale small { font-size: .75rem; color: var(--muted-foreground) }

.day { display: grid; flex: 1; place-items: center; width: 1.375rem; min-width: 1.375rem }
.stage .day { box-shadow: inset 1px 0 color-mix(in srgb, var(--border) 50%, transparent) }
.scale .day { padding-block: .375rem; font-size: .8125rem; line-height: 1.25 }
.due { background: light-dark(#dff2e1, #1d3a24) }

.traveling::before, .delayed::before { content: ""; width: 100%; height: 1rem; background: var(--airmail) }
.delayed::before { background: repeating-linear-gradient(-45deg, #e09b00 0 4px, #f8d27a 4px 8px) }
.idle::before { content: ""; width: 100%; border-top: 2px dotted var(--airmail) }
.departure::before { content: ""; width: .5rem; height: .5rem; border: 1.5px solid var(--muted-foreground); border-radius: 50% }
.late::before { content: ""; width: .625rem; height: .625rem; border: 1.5px solid light-dark(#8a5a00, #f8d27a); background: #e09b00; rotate: 45deg }
.posted::before { content: ""; width: 1rem; height: 1rem; border-radius: 50%; background: var(--primary) }
.canceled::before { content: "✕"; font-weight: 700; color: var(--primary-text) }
.closed { background-image: repeating-linear-gradient(-45deg, var(--border) 0 2px, transparent 2px 6px) }

.legend { display: flex; flex-wrap: wrap; gap: .375rem 1rem; max-width: none; font-size: .75rem; color: var(--muted-foreground) }
.legend .day { flex: none; height: 1.125rem }
