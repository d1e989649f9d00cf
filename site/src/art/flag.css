.casing { stroke-width: 6.5 }
.stick { stroke: var(--costume); stroke-width: 3 }
text { font: 900 16px var(--font-heading); text-anchor: middle }
.flag, .pole { animation: land 0.5s ease-in }

@keyframes land { from { translate: 0 -160px; opacity: 0 } }
