.portrait { border-radius: 50%; background: var(--cream) }
.ringed { box-shadow: inset 0 0 0 2px var(--tone) }
