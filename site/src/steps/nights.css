.routine { border: 1px solid var(--border); background: none; font-weight: 400 }
.routine:hover { border-color: var(--primary) }
.routine[aria-pressed=true] { border-color: var(--primary); background: var(--tint); color: inherit }

.calendar { display: grid; grid-template-columns: repeat(7, minmax(0, 1fr)); gap: .3rem }
.calendar button { display: grid; justify-items: center; justify-content: center; gap: .15rem; padding: .55rem 0; border: 1px dashed var(--input); border-radius: 10px; color: var(--muted-foreground); font-size: .8rem; transition: background .15s }
.calendar :global(svg) { width: 1.2rem; height: 1.2rem; opacity: .4 }
.calendar [aria-pressed=true] { border: 1px solid #34407a; background: #34407a; color: white }
.calendar [aria-pressed=true] :global(svg) { fill: #ffdf8a; color: #ffdf8a; opacity: 1 }
