.wedge { fill: var(--costume); fill-opacity: 0.4; stroke: none }
.divide { stroke-width: 3 }

:global(.chalk) .divide { stroke: #1d4a54; stroke-width: 4; stroke-dasharray: 9 9 }

/* In a scene, the only tint is the slice that's under the knife. */
:global(.marked) ~ :global(.chalk) .wedge { fill-opacity: 0 }
