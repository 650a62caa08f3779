.week-grid { display: grid; grid-template-columns: repeat(7, minmax(0, 1fr)); gap: 4px }
.weekday { padding: 0 .5rem .25rem; color: var(--muted-foreground); font-size: .8rem; font-weight: 600 }
.week-summary { display: flex; grid-column: 1 / -1; align-items: center; justify-content: end; padding: 0 .5rem .35rem }

@media (min-width: 48rem) {
  .with-summary { grid-template-columns: repeat(7, minmax(0, 1fr)) auto }
  .week-summary { grid-column: auto }
}

.day-number { justify-self: start; padding: 0 .25rem; border-radius: 5px; font-size: .85rem; font-weight: 600; white-space: nowrap }
.day-number.today { background: var(--foreground); color: var(--background) }
.pager { --gap: .4rem }

.meter { display: inline-flex; align-items: center; gap: .45rem; color: var(--muted-foreground); font-size: .85rem; font-variant-numeric: tabular-nums; white-space: nowrap }
.meter.over-limit { color: var(--destructive); font-weight: 600 }
.pips { display: flex; gap: 2px }
.pips i { width: 7px; height: 15px; border: 1px solid var(--input); border-radius: 2px }
.pips .heard { border: 0; background: var(--noise) }
.pips .added { border: 0; background: var(--primary-text) }
.pips .over { border: 0; background: var(--destructive) }
