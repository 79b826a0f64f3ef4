h3 { margin: 1.1rem 0 0.3rem; font-size: 1.15rem }
p, ul { margin: 0.4rem 0 }
ul { padding-left: 1.2rem }

.practice {
  display: flex;
  flex-wrap: wrap;
  align-items: center;
  justify-content: space-evenly;
  gap: 1rem;
  margin-top: 0.8rem;
  padding: 1rem;
  border-radius: 0.7rem;
  background: var(--tray);
  color: var(--chalk);
}

.practice > :global(svg) { width: min(9rem, 30vw) }
.practice .stack { --gap: 0.5rem }

ol { width: 9rem; height: 9.6rem; margin: 0; padding: 0; list-style: none }
ol li { display: flex; align-items: center; gap: 0.9rem; margin: 0 }
ol svg { width: 1.6rem; height: 1.6rem; overflow: visible }
