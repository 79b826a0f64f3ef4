h2 { margin: 0; font-size: 1.4rem; line-height: 2.25rem }
.row { margin-top: 0.4rem }
.row > button { flex: 1 }

@media (width < 56rem) {
  h2 { order: -1; margin: 0 0.25rem -0.9rem }
}
