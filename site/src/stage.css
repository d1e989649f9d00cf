.stage { position: relative; user-select: none }
svg { display: block; width: 100%; overflow: visible }
