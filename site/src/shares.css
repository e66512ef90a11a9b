.shares { display: flex; flex-wrap: wrap; gap: .5rem; margin: 0; padding: 0; list-style: none }
.shares li { margin: 0; padding: .35rem .9rem; border-radius: var(--radius); background: var(--tint); overflow-wrap: anywhere }
