.job-columns { display: grid; grid-template-columns: minmax(0, 1fr); gap: 2rem; align-items: start }
.job-main { gap: 2rem }

@media screen and (min-width: 60rem) {
  .job-columns { grid-template-columns: minmax(0, 1fr) 22rem }
}
