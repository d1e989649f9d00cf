/* The poster fills the window, and only the playbill scrolls, so the cake is always in view. */
.poster {
  --ray: #a51b19;
  --other-ray: #bd2a1f;
  --sun: 50% 28%;
  position: relative;
  box-sizing: border-box;
  display: grid;
  grid-template: auto min(78vw, 46dvh) minmax(0, 1fr) / minmax(0, 1fr);
  gap: 0.5rem 1rem;
  height: 100dvh;
  min-height: 36rem;
  padding: 1rem 0.75rem;
  overflow: clip;
  color: var(--ink);
  background:
    radial-gradient(circle at var(--sun), #f0b63c66, transparent 38%, #3a080899),
    repeating-conic-gradient(at var(--sun), var(--ray) 0 6deg, var(--other-ray) 0 12deg);
  box-shadow: inset 0 0 0 3px var(--ink), inset 0 0 0 6px var(--gold), inset 0 0 0 8px var(--ink);
}

.picture { container-type: size; grid-area: 2 / 1; display: grid; place-items: center }
.picture > :global(.stage) { width: min(100cqw, 100cqh * 11 / 9) }

header {
  container-type: inline-size;
  font-family: var(--font-heading);
  text-align: center;
  text-transform: uppercase;
}

header p {
  margin: 0;
  color: var(--paper);
  font-size: clamp(0.6rem, 1.7cqi, 1.1rem);
  font-weight: 700;
  letter-spacing: 0.18em;
}

h1 {
  margin: 0;
  color: var(--gold);
  font-size: min(6.2cqi, 7.5vh);
  font-weight: 900;
  line-height: 1.1;
  letter-spacing: 0.02em;
  overflow-wrap: anywhere;
  text-shadow: 0 -1px var(--white), 0.03em 0.03em var(--ink), 0.06em 0.06em var(--ink), 0.09em 0.09em var(--ink);
}

/* A long name is set in smaller type. */
h1.long { font-size: min(5cqi, 7.5vh) }

.marvel { --ray: #c1281d; --other-ray: #e39a2b }
.riot { --ray: #2b1411; --other-ray: #701114 }

.marvel header {
  padding: 0.35rem;
  background: var(--dark-red);
  box-shadow: 0 0 0 2px var(--gold), 0 0 0 4px var(--ink);
}

/* A blank sheet covers the old poster, and an inked roller runs down it to print the new one. */
.press {
  position: fixed;
  inset: 0;
  z-index: 2;
  translate: 0 100%;
  background: linear-gradient(var(--ink), var(--red) 1.2rem, var(--gold) 1.6rem, var(--red) 2.2rem, var(--ink) 4.5rem, var(--paper) 0);
  pointer-events: none;
  animation: print 1.5s ease-in-out;
}

@keyframes print { from { translate: 0 0 } }

/* On a wide screen, the playbill moves from under the picture to beside it. */
@media (min-width: 40rem) and (orientation: landscape) {
  .poster {
    --sun: calc(50% - min(16vw, 15rem)) 56%;
    grid-template: auto minmax(0, 1fr) / minmax(0, 125vh) clamp(20rem, 33vw, 31rem);
    justify-content: center;
    min-height: 20rem;
    padding: min(1.25rem, 3.5vh) 1.5rem;
  }

  .poster > :global(aside) { grid-area: 1 / 2 / 3 }
}
