.form { grid-template-columns: 1fr 1fr; gap: 0.8rem 1rem }
label { grid-column: span 2 }
input { font: 700 1.1rem var(--font-heading) }

.stepper { display: flex; align-items: center; justify-content: space-between; border-radius: var(--radius); background: var(--paper) }
output { font-weight: 600; font-variant-numeric: tabular-nums; white-space: nowrap }

/* Below the board, the buttons would move away from a finger with each new row. */
@media (width < 56rem) {
  .form { order: -1 }
}
