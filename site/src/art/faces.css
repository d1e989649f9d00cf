.hair { fill: var(--hair) }
.skin { transition: fill 0.8s }
.jealous .skin { fill: color-mix(in srgb, var(--skin) 45%, var(--envy)) }
.blush { stroke: #e8504055; stroke-width: 9 }
.mouth { fill: none }
.smug .mouth, .jealous .mouth { fill: var(--dark-red) }

.portrait {
  flex: none;
  width: var(--portrait-size, 2.5rem);
  height: var(--portrait-size, 2.5rem);
  border: 2px solid var(--ink);
  border-radius: 50%;
  background: color-mix(in srgb, var(--costume) 55%, var(--white));
}
