.rope, .snapped { --thickness: 2.5px; transition: opacity 0.3s }
.taut { --thickness: 5px }
.faded { opacity: 0.3 }

.casing, .strand, .twist {
  fill: none;
  stroke-width: var(--thickness);
  transition: d 0.9s cubic-bezier(0.3, 1.8, 0.5, 1) 0.4s;
}

.casing { stroke-width: calc(var(--thickness) + 2.5px) }
.strand { stroke: var(--costume) }
.twist { stroke: #2b141177; stroke-dasharray: 2 6; stroke-linecap: butt }
.rope .casing, .rope .strand { stroke-dasharray: 1 2; animation: string 0.6s 0.5s backwards }
.twist, .rope > circle, .rope > g { animation: arrive 0.3s 1s backwards }

.monster { animation: walk linear infinite alternate }
.wobble { animation: wobble 0.6s ease-in-out infinite alternate }
.hide { fill: var(--envy) }
.pole { fill: none; stroke: var(--gold); stroke-width: 3 }

.snapped { opacity: 0; animation: linger 1.7s }
.half { animation: recoil 0.7s 0.6s ease-out both }

text {
  fill: var(--white);
  stroke-width: 8;
  paint-order: stroke;
  font: 900 34px var(--font-heading);
  text-anchor: middle;
  animation: burst 0.3s 0.6s cubic-bezier(0.3, 2, 0.6, 1) both;
}

@keyframes string { from { stroke-dashoffset: 1 } }
@keyframes arrive { from { opacity: 0 } }
@keyframes walk { to { translate: var(--across) var(--down) } }
@keyframes wobble { from { rotate: -9deg } to { rotate: 9deg } }
@keyframes linger { 0%, 80% { opacity: 1 } }
@keyframes recoil { to { scale: 0; rotate: 35deg } }
@keyframes burst { from { scale: 0 } to { rotate: -8deg } }
