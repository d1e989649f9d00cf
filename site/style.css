@import "stet/look";

@palette { color: #b3201c; gray: warm }

/* The poster is printed in a few flat inks. */
:root {
  --ink: #2b1411;
  --red: #b3201c;
  --dark-red: #7c1314;
  --gold: #f0b63c;
  --dark-gold: #c4861d;
  --paper: #fbefd2;
  --white: #fffaf0;
  --envy: #74d13c;
  --guess: #1d4a54;
  --radius: 5px;
  --font-sans: Georgia, "Liberation Serif", "Times New Roman", serif;
  --font-heading: Superclarendon, Rockwell, "Bookman Old Style", "DejaVu Serif", Georgia, serif;
}

body { margin: 0; background: var(--ink) }

p { margin: 0 }

button {
  height: auto;
  min-height: 0;
  padding: 0.3em 0.7em;
  border: 1.5px solid var(--ink);
  background: var(--white);
  box-shadow: 2px 2px 0 var(--ink);
  color: var(--ink);
  font: inherit;
  white-space: normal;
}

button:hover { background: #ffe19a }
button:active { box-shadow: none }

button.primary {
  background: var(--red);
  color: var(--white);
  font-family: var(--font-heading);
  font-weight: 700;
}

button.primary:hover { background: var(--dark-red) }

.aside { color: #6b4a3a; font-size: 0.92em; font-style: italic; text-align: center }

.child-olga { --costume: #3f7fe0; --skin: #f6c9a4; --hair: #f3cf62 }
.child-pip { --costume: #23b8a6; --skin: #a9683f; --hair: #33201a }
.child-cinder { --costume: #ff8b2b; --skin: #d99a66; --hair: #4a2420 }
.child-tuppence { --costume: #ffdf4a; --skin: #fff4e8; --hair: #ee7a2b }
.child-mimi { --costume: #ff8fc0; --skin: #f9d3b8; --hair: #ee7a2b }
.child-presto { --costume: #a274e8; --skin: #edc391; --hair: #211a26 }
.child-lofty { --costume: #9adcf5; --skin: #c08152; --hair: #5a3419 }

.costume { fill: var(--costume) }
.skin { fill: var(--skin) }
.ink { fill: var(--ink) }
.red { fill: var(--red) }
.gold { fill: var(--gold) }
.dark-gold { fill: var(--dark-gold) }
.paper { fill: var(--paper) }
.white { fill: var(--white) }
.line { fill: none }
.flat { stroke: none }
.outlined { stroke: var(--ink); stroke-width: 2.5; stroke-linejoin: round; stroke-linecap: round }

@media (prefers-reduced-motion: reduce) {
  *, ::before, ::after { animation: none !important; transition: none !important }
}
