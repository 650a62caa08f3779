.tile {
  display: grid;
  gap: .2rem;
  place-content: center;
  justify-items: center;
  border: 2px solid transparent;
  border-radius: 6px;
  background: var(--card);
  box-shadow: 0 1px 2px #0002;
}

.tile:hover { border-color: var(--primary-text) }
