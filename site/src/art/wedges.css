.wedge { fill: var(--costume); fill-opacity: 0.4; stroke: none }
.divide { stroke-width: 3 }
