@import "stet/look";

@palette { color: #b3201c; gray: warm }

/* The poster is printed in a few flat inks. */
:root {
  --ink: #2b1411;
  --red: #b3201c;
  --dark-red: #7c1314;
  --gold: #f0b63c;
  --dark-gold: #c4861d;
  --paper: #fbefd2;
  --white: #fffaf0;
  --envy: #74d13c;
  --radius: 5px;
  --font-sans: Georgia, "Liberation Serif", "Times New Roman", serif;
  --font-heading: Superclarendon, Rockwell, "Bookman Old Style", "DejaVu Serif", Georgia, serif;
}

body { margin: 0; background: var(--ink) }

.ink { fill: var(--ink) }
.red { fill: var(--red) }
.gold { fill: var(--gold) }
.dark-gold { fill: var(--dark-gold) }
.paper { fill: var(--paper) }
.white { fill: var(--white) }
.line { fill: none }
.flat { stroke: none }
.outlined { stroke: var(--ink); stroke-width: 2.5; stroke-linejoin: round; stroke-linecap: round }

@media (prefers-reduced-motion: reduce) {
  *, ::before, ::after { animation: none !important; transition: none !important }
}
