.finale { display: grid; grid-template-columns: minmax(0, 1fr); gap: 1rem }

header { display: flex; flex-wrap: wrap; align-items: center; justify-content: space-between; gap: 0.6rem }
h2 { margin: 0; min-width: 0; font-size: 1.6rem; overflow-wrap: anywhere; outline: none }
.actions > :global(:not(.ghost, .primary)) { background: var(--panel); box-shadow: inset 0 0 0 1px var(--rule) }

.loom { overflow: hidden; padding-top: 0.5rem; border-radius: 0.9rem; background: var(--tray); color: var(--chalk) }
.loom footer { display: flex; align-items: center; justify-content: end; gap: 0.75rem; padding: 0 0.75rem 0.6rem }
.count { color: var(--chalk-dim); font-size: 0.85rem; font-variant-numeric: tabular-nums }

.page { grid-template-columns: minmax(0, 1fr); gap: 0.8rem; padding: clamp(0.6rem, 2.5vw, 1.5rem) }
.charts { display: flex; flex-wrap: wrap; align-items: start; gap: 1rem 2.5rem; margin-top: 0.5rem; break-inside: avoid }
.threads { min-width: 0 }
.threads button { margin-top: 0.5rem }
.recipe { display: grid; flex: 1 1 19rem; gap: 0.6rem; max-width: 32rem; min-width: 0 }

@media print {
  .actions, .loom, .threads button { display: none }
  .page { padding: 0; border: 0; background: none }
}
