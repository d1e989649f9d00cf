.arch { fill: #741415; stroke: var(--dark-gold); transition: fill 0.3s }
.well { fill: #1d4a54; stroke-width: 1.5 }
text { fill: var(--ink); stroke: none; text-anchor: middle }
.name { font: 900 22px var(--font-heading); letter-spacing: 0.06em; text-transform: uppercase }
.motto { font-size: 17px; font-style: italic }
.known { fill: var(--red); font-weight: 700 }
.guessed { fill: var(--guess); font-weight: 700 }
.tattler text { fill: var(--gold); font-size: 17px; font-weight: 700 }

.figure { transition: scale 0.3s }
.lit .figure { scale: 1.14 }
.lit .arch { fill: #ffe9a8; stroke: var(--white) }
[data-mood="jealous"] .figure { animation: stamp 0.5s ease-in-out infinite alternate }
[data-mood="smug"] .figure { animation: hop 0.3s ease-out 4 alternate }

@keyframes stamp { from { rotate: -2.5deg } to { rotate: 2.5deg } }
@keyframes hop { to { translate: 0 -14px } }

/* On a small poster the nameplates grow, and keep only the words that matter. */
@media (max-width: 40rem), (max-height: 30rem) {
  .nameplate .costume { scale: 1.1 1 }
  .nameplate .paper { transform: translateY(-20px) scale(1.2, 1.46) }
  .name { translate: 0 6px; font-size: 36px; letter-spacing: 0 }
  .name:has(+ .known, + .guessed) { translate: 0 -9px }
  .known, .guessed { translate: 0 2px; font-size: 34px; font-style: normal }
  .guessed { font-size: 32px }
  .wants, .motto:not(.known, .guessed) { display: none }
  .tattler > * { scale: 1.6 }
}
