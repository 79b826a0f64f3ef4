.tools { display: flex; flex-wrap: wrap; align-items: center; gap: 0.35rem; margin-bottom: 0.8rem }
.spools { display: flex; gap: 0.55rem; margin-right: auto; padding-left: 0.25rem }

/* A ball of yarn. */
.spool, .spool:hover, .spool[aria-pressed] {
  position: relative;
  width: 2rem;
  height: 2rem;
  padding: 0;
  border: 0;
  border-radius: 50%;
  background: repeating-linear-gradient(55deg, transparent 0 3px, #00000026 3px 4.5px), var(--dye);
  box-shadow: inset 0 -3px 5px #0005;
}

.spool[aria-pressed="true"] { box-shadow: inset 0 -3px 5px #0005, 0 0 0 2px var(--tray), 0 0 0 4px #fff }

@media (width < 30rem) {
  .tools { gap: 0 }
  .spools { gap: 0.4rem }
  .spool, .spool:hover, .spool[aria-pressed] { width: 1.75rem; height: 1.75rem; min-height: 0 }
  button.icon { width: 2rem; min-width: 0 }
}
