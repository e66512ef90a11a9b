.figure-teen { scale: .88 }
.figure-child { scale: .74 }
.face { fill: none; stroke: #33291f; stroke-width: 1.8; stroke-linecap: round }
.portrait { flex: none; width: 2.6rem; height: 2.6rem; border-radius: 50%; background: var(--muted) }
