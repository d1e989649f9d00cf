.glance { stroke: #ec5c9e; stroke-width: 4; stroke-dasharray: 0 9 }
text { font: 900 16px var(--font-heading); text-anchor: middle }
.flag { animation: land 0.5s ease-in }

@keyframes land { from { translate: 0 -160px; opacity: 0 } }
