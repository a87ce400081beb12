.totals { margin-top: 1.5rem }
.totals .muted { font-weight: 400 }
.job-columns { display: grid; grid-template-columns: minmax(0, 1fr); gap: 2rem; align-items: start; margin-top: 1.75rem }
.job-main { gap: 1.75rem }

@media (min-width: 40rem) {
  .totals { grid-template-columns: repeat(4, 1fr) }
}

@media print {
  .job-side { display: grid; grid-template-columns: repeat(3, minmax(0, 1fr)); align-items: start; font-size: 0.8rem; break-inside: avoid }
  .job-main { print-color-adjust: exact }
}

@media screen and (min-width: 60rem) {
  .job-columns { grid-template-columns: minmax(0, 1fr) 22rem }
}
