.notes { padding-left: 0.75rem; border-left: 3px solid var(--sun); white-space: pre-wrap }
