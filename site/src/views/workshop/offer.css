.bar { display: flex; justify-content: space-between; margin-bottom: 0.8rem }

h2 { margin: 0.2rem 0 0.4rem; font-size: 1.4rem; overflow-wrap: anywhere; outline: none }
.invitation { margin: 0 }

.choices { grid-template-columns: minmax(0, 1fr); gap: 0.5rem }
.segmented { display: flex }
.segmented > button, .row > * { flex: 1 }
label { margin-top: 0.4rem }
.notice { min-height: 1.5em }

/* The wear is chosen above the belt that it changes. */
@media (width < 56rem) {
  h2 { order: -1; margin: 0 0.25rem -0.6rem }
  .invitation { order: -1; margin: -0.4rem 0.25rem 0 }
  .choices { order: -1 }
}
