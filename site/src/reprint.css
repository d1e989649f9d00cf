text { stroke: none; text-anchor: middle; text-transform: uppercase }
.small { fill: var(--ink); font: 700 27px var(--font-heading); letter-spacing: 0.12em }
.large { fill: var(--red); font: 900 52px var(--font-heading) }
.rating:not(.earned) { opacity: 0.18 }
.confetti { opacity: 0; animation: fall linear infinite }
.splat { animation: splat 0.2s ease-in backwards }

@keyframes fall { 8%, 90% { opacity: 1 } to { translate: 0 900px; rotate: 3turn } }
@keyframes splat { from { opacity: 0; scale: 4 } }
