.shortage { display: flex; justify-content: space-between; gap: 2rem; margin-bottom: 1.25rem; padding: 1.5rem 1.75rem 0 }
.shortage > .stack { gap: 0.4rem; align-self: center; padding-bottom: 1.5rem }
.shortage a { width: fit-content; margin-top: 0.5rem }

h2 { font-size: 1.35rem }

.street { display: flex; flex: 1; justify-content: end; align-items: end; gap: 1.5rem; min-width: 0 }
.house { min-width: 0 }
.wall { display: flex; justify-content: space-evenly; align-items: center; height: 2.6rem; margin-inline: 6%; background: #b96a4a; box-shadow: inset 0 6px 0 #0003 }
.wall span { width: 20%; height: 1rem; border: 2px solid #f6efe2; background: var(--glow) }
.wall .door { align-self: end; width: 1.2rem; height: 1.9rem; border-bottom: 0; background: #2f4a44 }

@media (max-width: 45rem) {
  .street { display: none }
}
