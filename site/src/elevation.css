.street {
  overflow-x: auto;
  padding: 2.5rem 1.5rem 0;
  border-bottom: 8px solid var(--input);
  border-radius: var(--radius) var(--radius) 0 0;
  background: linear-gradient(var(--selected), var(--background));
}

.elevation { position: relative; margin-inline: auto; background: color-mix(in srgb, #b08d5b 28%, var(--background)) }
.elevation::before { content: ""; position: absolute; inset: -12px -10px 100%; border-radius: 3px; background: #94826a }
.elevation > svg { max-width: none }
.spot { position: absolute; display: grid; translate: -50% -50% }

path { fill: none; stroke: #94826a; stroke-width: 6; stroke-linejoin: round }
path.lit { stroke: var(--primary-text) }
