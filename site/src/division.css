.wedge { fill: var(--costume); fill-opacity: 0.4; stroke: none }
.divide { stroke-width: 3 }

text {
  stroke-width: 8;
  paint-order: stroke;
  font: 700 30px var(--font-sans);
  text-anchor: middle;
}
