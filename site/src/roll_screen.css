.roll-problems { overflow-wrap: anywhere }

@media (min-width: 40rem) {
  .roll-changes { grid-template-columns: repeat(3, minmax(0, 1fr)) }
}
