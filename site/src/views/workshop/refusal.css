.frame { position: relative }

/* The line takes no room in the page, so nothing moves as it comes and goes. */
.refusal { position: absolute; inset: 0; z-index: 4; pointer-events: none }

/* Low, it's under the belt, and high, over the cards. Either way it slides to stay in the window. */
.refusal:not(.high)::before { content: ""; display: block; height: 100% }

p {
  position: sticky;
  inset-block: 0.5rem;
  width: fit-content;
  margin: 0 auto;
  padding: 0.4rem 0.8rem;
  border-radius: var(--radius);
  background: var(--lamp);
  box-shadow: 0 0.2rem 0.8rem #0008;
  color: var(--ink);
  cursor: pointer;
  pointer-events: auto;
}
