.stage { position: relative; user-select: none }
svg { display: block; width: 100%; overflow: visible }
.served { animation: fly 0.7s cubic-bezier(0.5, -0.2, 0.3, 1) }

.booth-button {
  all: unset;
  position: absolute;
  width: 20%;
  height: 22.5%;
  translate: -50% -74%;
  border-radius: 50% 50% 3% 3%;
  cursor: pointer;
}

.booth-button[data-tip] { cursor: help }
.booth-button:hover { background: #ffe9a826 }
.booth-button:focus-visible { outline: 3px solid var(--white) }

@keyframes fly { from { transform: none } }
