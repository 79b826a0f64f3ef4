.legend { grid-template-columns: 1fr 1fr; gap: 0.7rem 0.5rem; margin: 0; list-style: none }

li { display: flex; align-items: center; gap: 0.6rem; margin: 0; line-height: 1.25 }
svg { flex: none; width: 2.3rem; border-radius: 0.4rem; background: var(--tray) }
b { display: block; font-weight: 600 }
