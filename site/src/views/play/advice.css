/* It keeps one height, so that what's below it doesn't jump as the words change. */
.advice { min-height: 9.5rem }
.clashing { border-color: var(--destructive) }
.clashing h3 { color: var(--destructive) }
.advice button { justify-self: start; margin-top: 0.2rem }

/* A low window may have to scroll a long way to the lit spots. */
.hinting { position: sticky; inset-block: 0.5rem; z-index: 5 }

/* On a phone the advice is below the board, and a hint would be out of sight there. */
@media (width < 56rem) {
  .hinting {
    position: fixed;
    inset: auto 0.5rem 0.5rem;
    min-height: 0;
    box-shadow: 0 0.3rem 1.5rem #000a;
  }
}
