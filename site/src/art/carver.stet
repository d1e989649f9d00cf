// The player's portrait, crowned with laurels or hit by dessert. It's drawn round the origin.

pub view Carver(is_marvel: Bool) {
  if is_marvel {
    for side in [-1, 1] {
      for leaf in 0..9 {
        <path
          class="gold"
          transform="scale({side} 1) rotate({28 + leaf * 12}) translate(0 -138)"
          d="M 14 0 q -12 -26 -36 -20 q 8 22 36 20 q -14 24 -36 16 q 12 -18 36 -16"
        />
      }
    }
  }
  <path class="red" d="M -92 120 Q -90 62 -26 54 H 26 Q 90 62 92 120 Z"/>
  <path class="white" d="M -26 54 H 26 L 0 120 Z"/>
  <path
    class="gold"
    d="M -22 60 v 24 L 22 60 v 24 Z M -96 88 q 6 -28 42 -30 l 4 14 Z M 96 88 q -6 -28 -42 -30 l -4 14 Z"
  />
  <g fill="#e3ac7c"><ellipse cy="6" rx="60" ry="12"/><circle cy="4" r="52"/></g>
  if is_marvel { <Beaming/> } else { <Splattered/> }
  <path
    class="ink"
    d="M 0 14 C -20 4 -30 30 -52 8 C -50 38 -14 34 0 22 C 14 34 50 38 52 8 C 30 30 20 4 0 14"
  />
  <g transform="rotate({if is_marvel { -5 } else { 24 }})">
    <path class="ink" d="M -38 -36 l -8 -78 h 92 l -8 78 Z"/>
    <path class="gold" d="M -38 -38 l -2 -20 h 80 l -2 20 Z"/>
    <rect class="ink" x="-66" y="-42" width="132" height="12" rx="6"/>
  </g>
}

view Beaming() {
  <path class="line" d="M -30 -4 q 10 -14 20 0 M 30 -4 q -10 -14 -20 0" stroke-width="4"/>
  <path class="white" d="M -20 26 H 20 Q 16 46 0 46 Q -16 46 -20 26"/>
}

view Splattered() {
  <g transform="scale(1.5)"><Splat/></g>
  for x in [-18, 18] {
    <circle class="white" cx={x} cy="-6" r="11"/>
    <circle class="ink" cx={x} cy="-6" r="2.5"/>
  }
  <ellipse class="ink" cy="41" rx="6" ry="7"/>
}

pub view Splat() {
  <path
    class="white"
    d="M -22 -14 q -14 -20 4 -12 q 10 6 14 -6 q 6 -8 10 4 q 4 8 16 0 q 14 -4 6 12 q -2 8 10 12 q 8 8 -8 10 q -8 2 -4 16 q 0 16 -10 6 q -8 -6 -14 4 q -8 16 -12 -2 q -2 -8 -14 -6 q -14 0 -6 -12 q 2 -6 -8 -12 q -8 -10 16 -14 Z"
  />
}
