.list .pick { display: grid; flex: none; grid-template-columns: 1.1rem auto; gap: .5rem; align-self: start; font-size: inherit }
.pick .date { grid-column: 2 }
.pick + div { flex: 1 1 0; min-width: 0 }
.start-move { margin-top: .75rem }
