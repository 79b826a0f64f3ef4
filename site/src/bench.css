.tray {
  container-type: inline-size;
  padding: 0.9rem;
  border-radius: 0.9rem;
  background: radial-gradient(ellipse at 50% 30%, #382d25, var(--tray) 75%);
}
