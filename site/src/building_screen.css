.tile {
  display: grid;
  gap: .2rem;
  place-content: center;
  justify-items: center;
  border: 2px solid transparent;
  border-radius: 6px;
  background: var(--card);
  box-shadow: 0 1px 2px #0002;
}

.tile:hover { border-color: var(--primary-text) }
.tile.noisy { background: var(--noise-soft) }
.tile.over { border-color: var(--destructive); background: var(--destructive-soft) }
.tile .row { --gap: .15rem .4rem; justify-content: center }
.tile .badge { background: var(--primary); color: var(--primary-foreground) }
.tile.working strong { color: var(--primary-text) }
