.shield { position: fixed; z-index: 3; padding: 8px; translate: -50% -50%; border-radius: 50% }

/* A finger is less steady than a mouse. */
.touched { padding: 24px }
