.bar { display: flex; width: 100%; gap: 0.5%; height: 0.5rem; overflow: hidden; border-radius: 4px }
.bar > span { flex: 1 }
.piece-fine { background: var(--success-mark) }
.piece-restring { background: var(--sun) }
.piece-unworkable { background: var(--destructive) }

.piles { display: grid; grid-template-columns: repeat(auto-fit, minmax(min(17rem, 100%), 1fr)); gap: 1rem; align-items: start; margin-top: 1rem }
.pile { gap: 0.6rem; align-content: start; padding: 0.6rem; border-radius: calc(var(--radius) * 2) }
.pile > :is(h3, p) { padding: 0.25rem 0.6rem }
.pile-fine { background: var(--success-soft) }
.pile-fine h3 { color: var(--success) }
.pile-restring { background: var(--warning-soft) }
.pile-restring h3 { color: var(--warning) }
.pile-unworkable { background: var(--destructive-soft) }
.pile-unworkable h3 { color: var(--destructive) }
