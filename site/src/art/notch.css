.notch-line { stroke: var(--red); stroke-width: 5 }
.casing { stroke-width: 10 }
.stick { stroke: var(--white); stroke-width: 6 }
text { font: 900 26px var(--font-heading); text-anchor: middle; text-transform: uppercase }
