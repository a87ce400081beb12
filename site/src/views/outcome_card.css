.outcome { gap: 0.7rem; padding: 1rem; break-inside: avoid }
.why { overflow-wrap: anywhere }
.outcome a { font-weight: 600 }

.roofs { display: flex; align-items: end; gap: 0.5rem }
.roofs > div { min-width: 0 }
