.belt-title { display: flex; align-items: center; min-height: 2.25rem }
.belt-title h2 { margin: 0 auto 0 0; font-size: 1.4rem; overflow-wrap: anywhere }
