@media (max-width: 40rem) {
  .string-controls { order: 1; width: 100% }
}
