// The children at full length. Each stands on the origin.
import ../rules/cast { Child }
import ./faces { Head, Mood }
import ./geometry { Point }
import ./toppings { Star, ToppingArt }

table head_height(child: Child) -> Int {
  :tuppence => 64
  :lofty    => 138
  else      => 92
}

pub view Figure(child: Child, mood: Mood, gaze: Point) {
  match child {
    :olga => <Olga/>
    :pip => <Pip/>
    :cinder => <Cinder/>
    :tuppence => <Tuppence/>
    :mimi => <Mimi/>
    :presto => <Presto/>
    :lofty => <Lofty/>
  }
  <g transform="translate(0 {-head_height(child)})">
    <Head child={child} mood={mood} gaze={gaze}/>
  </g>
}

// Arms and legs are thick lines, with a thicker one behind for their outline.
view Limbs(path: Str) {
  <path class="line" d={path} stroke-width="13"/>
  <path class="line limb" d={path} stroke-width="8"/>
}

view Boots() {
  <path class="ink" d="M -5 0 v -11 h -12 q -10 4 -10 11 Z M 5 0 v -11 h 12 q 10 4 10 11 Z"/>
}

view Olga() {
  <g class="barbell">
    <path d="M -54 -134 H 54" stroke-width="6"/>
    for x in [-58, 58] {
      <circle cx={x} cy="-134" r="16" fill="#3d4250"/>
      <path class="line" d="M {x - 9} -137 q 2 -6 8 -7" stroke="white"/>
    }
  </g>
  <Limbs path="M -20 -60 Q -56 -72 -36 -132 M 20 -60 Q 56 -72 36 -132 M -11 -26 V -8 M 11 -26 V -8"/>
  <Boots/>
  <path class="costume" d="M -24 -68 H 24 L 21 -20 H 3 L 0 -26 L -3 -20 H -21 Z"/>
  <path d="M -20 -56 H 20 M -19 -47 H 19" stroke="white" stroke-width="4"/>
  <rect class="gold" x="-23" y="-40" width="46" height="8"/>
}

view Pip() {
  <Limbs path="M -14 -58 Q -38 -42 -46 -68 M 14 -58 Q 38 -42 46 -68 M -9 -26 L -11 -8 M 9 -26 L 11 -8"/>
  <Boots/>
  <path class="costume" d="M -16 -68 H 16 L 21 -22 L 10 -28 L 0 -20 L -10 -28 L -21 -22 Z"/>
  <path class="gold" d="M 0 -60 l 9 14 l -9 14 l -9 -14 Z"/>
  for throw in 0..3 {
    <g transform="translate(0 -104) rotate({throw * 120})">
      <g class="juggled"><g transform="translate(0 -48)"><ToppingArt topping={:cherry}/></g></g>
    </g>
  }
}

view Cinder() {
  <path d="M 44 -58 L 50 -104" stroke-width="6"/>
  <g class="flame">
    <path d="M 50 -100 C 26 -108 48 -126 48 -146 C 66 -130 74 -106 50 -100" fill="#ff9420"/>
    <path class="white flat" d="M 50 -103 q -9 -7 1 -21 q 9 14 -1 21"/>
  </g>
  <Limbs path="M -14 -60 Q -44 -50 -18 -38 M 14 -58 Q 34 -48 45 -68 M -9 -26 L -11 -8 M 9 -26 L 11 -8"/>
  <Boots/>
  <path class="white" d="M -15 -68 H 15 V -40 H -15 Z"/>
  <path
    class="costume"
    d="M -17 -68 h 10 l 2 28 h 10 l 2 -28 h 10 V -40 Q 32 -22 17 -14 H 4 L 0 -26 L -4 -14 H -17 Q -32 -22 -17 -40 Z"
  />
  <path d="M -16 -39 H 16" stroke-width="6"/>
}

view Tuppence() {
  <Limbs path="M -14 -30 L -33 -22 M 14 -30 L 33 -22"/>
  <path class="costume" d="M -13 -40 H 13 Q 30 -14 16 -6 H -16 Q -30 -14 -13 -40"/>
  <path d="M -2 0 v -8 q -40 -14 -38 8 Z M 2 0 v -8 q 40 -14 38 8 Z" fill="#3468c9"/>
  <path
    class="white"
    d="M -22 -44 q -10 12 5 11 q 3 10 11 3 q 6 8 12 0 q 8 7 11 -3 q 15 1 5 -11 Z"
  />
  <circle class="red" cy="-18" r="4"/>
}

view Mimi() {
  <path class="line" d="M -44 -162 V -34 H 44 V -162" stroke-width="6"/>
  <path class="line" d="M -44 -162 V -34 H 44 V -162" stroke="#fbefd2"/>
  <Limbs path="M -12 -60 Q -38 -56 -44 -84 M 12 -60 Q 38 -56 44 -84 M -7 -30 L -3 -6 M 8 -30 L 18 -18 L 10 -8"/>
  <path
    class="white"
    d="M -12 -44 L -34 -32 q 4 10 14 5 q 6 9 14 2 q 6 6 12 0 q 8 7 14 -2 q 10 5 14 -5 L 12 -44 Z"
  />
  <path class="costume" d="M -15 -68 H 15 L 13 -42 L 0 -33 L -13 -42 Z"/>
}

view Presto() {
  <path class="costume" d="M -16 -68 H 16 Q 34 -40 38 -10 H -38 Q -34 -40 -16 -68"/>
  <path d="M -42 -60 L -54 -100" stroke-width="5"/>
  <g transform="translate(-55 -104)"><g class="flame"><Star/></g></g>
  <Limbs path="M -14 -58 Q -32 -46 -42 -62 M 14 -58 Q 30 -46 16 -36 M -9 -26 L -11 -8 M 9 -26 L 11 -8"/>
  <Boots/>
  <path d="M -15 -68 H 15 L 17 -20 H -17 Z" fill="#35284d"/>
  <path class="white" d="M -9 -68 H 9 L 0 -38 Z"/>
}

view Lofty() {
  <path class="dark-gold" d="M -13 -50 h 7 L -12 0 h -7 Z M 13 -50 h -7 L 12 0 h 7 Z"/>
  <Limbs path="M -12 -106 L -46 -92 M 12 -106 L 46 -114"/>
  <path class="white" d="M -14 -86 H 14 L 22 -30 H 4 L 0 -70 L -4 -30 H -22 Z"/>
  <path d="M -7 -84 L -13 -33 M 7 -84 L 13 -33" stroke="#b3201c" stroke-width="5"/>
  <path class="costume" d="M -15 -114 H 15 L 17 -80 L 0 -86 L -17 -80 Z"/>
}
