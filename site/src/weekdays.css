.weekday-picker { display: grid; grid-template-columns: repeat(7, minmax(0, 3.5rem)); gap: .25rem; padding: 0; border: 0 }
.weekday-picker > :global(:not(label)) { grid-column: 1 / -1 }
.weekday-picker label { display: flex; flex-direction: column; gap: .25rem; align-items: center; width: 100%; padding: .375rem 0; border: 1px solid var(--border); border-radius: var(--radius) }
.weekday-picker label:has(:checked) { background: var(--muted) }

.week { display: inline-flex; gap: 2px }
.week span { display: grid; place-items: center; width: 1.375rem; height: 1.375rem; border-radius: 4px; font-size: .7rem; color: var(--muted-foreground); background: var(--muted) }
.week .chosen { font-weight: 700; color: var(--background); background: var(--airmail) }
