/* On paper the card is narrow, so a label wraps before a figure is parted from its unit. */
.facts { grid-template-columns: 1fr auto }
