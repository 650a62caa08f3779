.suggestions { display: grid; grid-template-columns: repeat(auto-fill, minmax(9rem, 1fr)); gap: .5rem; align-content: start; min-height: 8.25rem; padding: .75rem; border-radius: var(--radius); background: var(--muted) }
.suggestions :is(h3, p) { display: flex; grid-column: 1 / -1; align-items: center; gap: .35rem }
.suggestions button { display: grid; place-content: start; padding: .5rem .65rem; border: 1px solid var(--noise); border-radius: 8px; background: var(--card) }
.suggestions button:hover { background: var(--noise-soft) }

.day { text-align: start }
.day small { padding-inline: .25rem; color: var(--muted-foreground); font-size: .75rem; line-height: 1.25 }
.day:disabled:not(.past) { opacity: 1 }
.day:enabled:hover { border-color: var(--primary-text) }
.day.noisy small { color: var(--noise-ink) }
.day.booked { background: var(--selected); color: var(--primary-text) }
.day[aria-pressed=true] { border-color: var(--primary); background: var(--primary); color: var(--primary-foreground) }
.day.lost { border-color: var(--destructive); background: var(--destructive-soft); color: var(--destructive) }
.day:is(.booked, [aria-pressed=true]) small { color: inherit }

@media (max-width: 48rem) { .day small { padding-inline: .1rem; font-size: .65rem } }
