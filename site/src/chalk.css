.chalk :global(.divide) { stroke: #1d4a54; stroke-width: 4; stroke-dasharray: 9 9 }

/* In a scene, the only tint is the slice that's under the knife. */
:global(.marked) ~ .chalk :global(.wedge) { fill-opacity: 0 }
