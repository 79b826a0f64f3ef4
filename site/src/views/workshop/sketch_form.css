.form { display: flex; flex-wrap: wrap; gap: 0.8rem 0.5rem }
label { width: 100% }
input { font: 700 1.1rem var(--font-heading) }

/* Each has room for its highest count from the start, so that no tap sends it to another line. */
.stepper { flex: 1 1 9.65rem; display: flex; align-items: center; justify-content: space-between; border-radius: var(--radius); background: var(--paper) }
output { font-weight: 600; font-variant-numeric: tabular-nums; white-space: nowrap }

/* Below the board, the buttons would move away from a finger with each new row. */
@media (width < 56rem) {
  .form { order: -1 }
}
