.street {
  overflow-x: auto;
  padding: 2.5rem 1.5rem 0;
  border-bottom: 8px solid var(--input);
  border-radius: var(--radius) var(--radius) 0 0;
  background: linear-gradient(var(--selected), var(--background));
}

.elevation { position: relative; margin-inline: auto; background: light-dark(#e8ddcd, #39342e) }
.elevation::before { content: ""; position: absolute; inset: -12px -10px 100%; border-radius: 3px; background: light-dark(#9c8a72, #5d5347) }
.elevation > svg { max-width: none }
.spot { position: absolute; display: grid; translate: -50% -50% }

path { fill: none; stroke: light-dark(#9c8a72, #857660); stroke-width: 6; stroke-linejoin: round }
path.lit { stroke: var(--primary-text) }
