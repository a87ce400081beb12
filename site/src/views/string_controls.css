.stepper { display: flex; gap: 0.25rem }
.stepper input { width: 3rem; padding-inline: 0; text-align: center; font-weight: 600 }

select { width: auto; max-width: 11rem }

@media (max-width: 40rem) {
  .string-controls { order: 1; width: 100% }
}
