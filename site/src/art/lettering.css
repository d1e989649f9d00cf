text {
  fill: color-mix(in srgb, var(--costume) 55%, white);
  stroke-width: 8;
  paint-order: stroke;
  font: 700 30px var(--font-sans);
  text-anchor: middle;
}

.tight { font-size: 26px }
