.chosen { --gap: .35rem }
.effect { display: grid; gap: .3rem; padding: .75rem; border-radius: 8px; background: var(--muted) }
.effect h3 { color: var(--muted-foreground); font-size: .8rem }
.effect p { display: flex; align-items: center; gap: .4rem }
.who { flex: 1 }
