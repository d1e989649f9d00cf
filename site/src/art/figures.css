.limb { stroke: var(--skin) }
.juggled { animation: juggle 3s linear infinite }
.barbell, .flame { transform-box: fill-box; transform-origin: 50% 100% }
.barbell { animation: sway 2.2s ease-in-out infinite alternate }
.flame { animation: flicker 0.5s ease-in-out infinite alternate }

@keyframes juggle { to { rotate: 1turn } }
@keyframes sway { from { rotate: -3deg } to { rotate: 3deg } }
@keyframes flicker { to { scale: 0.9 1.12; rotate: 5deg } }
