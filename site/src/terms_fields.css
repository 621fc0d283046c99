.option-fields { display: grid; grid-template-columns: 1fr auto; gap: 0.5rem 0; align-items: end }
.option-fields .detail { grid-column: 1 / -1 }
.option-fields textarea { width: 100% }
.three-fields { display: grid; grid-template-columns: repeat(3, minmax(0, 1fr)); gap: 1rem }

@media (max-width: 44rem) {
  .dates { grid-template-columns: 1fr }
}
