.pairs { display: grid; gap: .6rem; margin: 0; padding: 0; list-style: none }
.pairs:empty { display: none }
.pairs .alert { --gap: .4rem; margin-top: .35rem }
