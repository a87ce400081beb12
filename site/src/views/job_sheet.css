.job-columns { display: grid; grid-template-columns: minmax(0, 1fr); gap: 2rem; align-items: start; margin-top: 1.75rem }
.job-main { gap: 1.75rem }
.job-main :global(section > header) { margin: 0 }

@media screen and (min-width: 60rem) {
  .job-columns { grid-template-columns: minmax(0, 1fr) 22rem }
}
