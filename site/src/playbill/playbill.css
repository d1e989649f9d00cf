aside {
  position: relative;
  display: grid;
  grid-template: minmax(0, 1fr) / minmax(0, 1fr);
  border: 2px solid var(--ink);
  outline: 1px solid var(--dark-gold);
  outline-offset: -7px;
  padding: 7px;
  background: var(--paper);
  box-shadow: 5px 5px 0 #2b141188;
  font-size: clamp(0.92rem, min(2.1vh, 1.3vw), 1.15rem);
  line-height: 1.3;
}

.band-switch {
  position: absolute;
  top: -0.6rem;
  right: -0.5rem;
  width: 2.2rem;
  height: 2.2rem;
  padding: 0;
  border-radius: 50%;
  background: var(--gold);
}
