select { width: 100%; max-width: none }

.columns { column-gap: 2rem }
.choices { margin-block: 1.5rem; align-items: start }
.choices > .stack { gap: 0.5rem }

.candidates { display: grid; grid-auto-rows: max-content; gap: 0.5rem; max-height: 19rem; padding: 2px; overflow-y: auto }
.candidate { display: flex; flex-wrap: wrap; justify-content: space-between; align-items: baseline; gap: 0.45rem 0.75rem; padding: 0.7rem 0.9rem 0.8rem; border: 1px solid var(--border); border-radius: var(--radius); background: var(--card); text-align: start }
.candidate:hover { border-color: var(--input) }
.candidate[aria-pressed=true] { border-color: var(--ring); background: var(--selected); box-shadow: 0 0 0 1px var(--ring) }
