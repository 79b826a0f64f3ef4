@import "stet/look";

@palette { color: #a8382b; gray: warm }

:root {
  --font-heading: "Iowan Old Style", "Palatino Linotype", Palatino, Georgia, "Liberation Serif", serif;
  --radius: 0.5rem;

  --paper: light-dark(#f6efe1, #191512);
  --panel: light-dark(#fdfaf2, #241f1a);
  --rule: light-dark(#dfd2b8, #3d342b);

  /* The belt lies on dark cloth in both themes, so that its dyes always look the same. */
  --tray: #2a221d;
  --ground: #171210;
  --chalk: #efe4cd;
  --chalk-dim: #b3a48c;
  --oak: #d3b483;
  --ink: #3a2a18;
  --lamp: #ffd977;
}

html { background: var(--paper) }

.dye-red { --dye: #d1402f; --on-dye: #fff }
.dye-gold { --dye: #eab02e; --on-dye: #2a1c05 }
.dye-blue { --dye: #3d74c4; --on-dye: #fff }
.dye-green { --dye: #3f9560; --on-dye: #fff }
.dye-white { --dye: #f7f0e0; --on-dye: #2a1c05 }

.pack-sun { --pack: #f2c98a }
.pack-moon { --pack: #b4d0e8 }
.pack-star { --pack: #e3b5d2 }
:where(.dark) .pack-icon { color: var(--pack) }

body {
  max-width: 76rem;
  margin-inline: auto;
  padding: 0.75rem 1.25rem 2rem;
}

.panel {
  display: grid;
  align-content: start;
  gap: 0.4rem;
  padding: 0.85rem 1rem;
  border: 1px solid var(--rule);
  border-radius: 0.7rem;
  background: var(--panel);
}

h2, h3 { font-family: var(--font-heading); font-weight: 700 }
.panel h3 { margin: 0; font-size: 1.15rem }
.panel p { margin: 0 }

dialog.wide-dialog { width: min(44rem, 100vw - 1rem); max-width: none; background: var(--panel) }
.wide-dialog > header { display: flex; align-items: center; justify-content: space-between }
.wide-dialog h2 { font-size: 1.5rem }

@media (width < 56rem) {
  body { padding-inline: 0.5rem }
}

@media print {
  html { color-scheme: light; background: none; print-color-adjust: exact }
  body { padding: 0 }
}
