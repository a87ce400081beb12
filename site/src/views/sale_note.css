.sale { align-items: center; gap: 0.5rem 1rem; break-inside: avoid }
.sale p { margin: 0 }
