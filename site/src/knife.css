.knife { transition: rotate 0.2s cubic-bezier(0.3, 1.4, 0.6, 1) }
.blade { fill: #c9d6e280 }

/* This rises above the booths, while the rest of the area stays under them. */
.grip { position: absolute; z-index: 1; translate: -50% -50%; border-radius: 50% }
