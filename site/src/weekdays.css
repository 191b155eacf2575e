.weekday-picker { display: flex; flex-wrap: wrap; gap: .375rem; padding: 0; border: 0 }
.weekday-picker label { display: flex; gap: .375rem; align-items: center; padding: .375rem .5rem; border: 1px solid var(--border); border-radius: var(--radius) }
.weekday-picker label:has(:checked) { background: var(--muted) }

.week { display: inline-flex; gap: 2px }
.week span { display: grid; place-items: center; width: 1.375rem; height: 1.375rem; border-radius: 4px; font-size: .7rem; color: var(--muted-foreground); background: var(--muted) }
.week .chosen { font-weight: 700; color: var(--background); background: var(--airmail) }
