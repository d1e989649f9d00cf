// The children's heads. Each is drawn round the origin.
import ../rules/cast { Child }
import ./geometry { Point }

pub table Mood | mouth: Str                                    | brows: Str {
  hopeful      | "M -7 13 q 7 6 14 0"                          | "M -16 -13 q 5 -4 10 -1 M 16 -13 q -5 -4 -10 -1"
  worried      | "M -7 17 q 4 -5 7 -1 q 4 3 7 -1"              | "M -17 -9 l 11 -6 M 17 -9 l -11 -6"
  smug         | "M -11 10 h 22 q -2 12 -11 12 q -9 0 -11 -12" | "M -16 -12 q 5 -5 10 -1 M 16 -12 q -5 -5 -10 -1"
  jealous      | "M -9 20 q 1 -9 9 -9 q 8 0 9 9 Z"             | "M -18 -13 l 14 7 M 18 -13 l -14 7"
}

// The eyes follow `gaze`, which may be of any length.
pub view Head(child: Child, mood: Mood, gaze: Point) {
  <g class="head child-{child.name} {mood.name}">
    <BackHair child={child}/>
    <ellipse class="skin" cy="3" rx="32" ry="7"/>
    <circle class="skin" r="27"/>
    <path class="blush" d="M -18 9 h 1 M 18 9 h -1"/>
    <Headgear child={child}/>
    <Eyes mood={mood} gaze={gaze}/>
    <path class="mouth" d={mood.mouth}/>
    if child == :tuppence {
      <circle cy="6" r="6" fill="#e0262c"/>
    } else {
      <path class="line" d="M -2 6 q 2 2 4 0" stroke-width="2"/>
    }
  </g>
}

// A head by itself, to go beside some words.
pub view Portrait(child: Child, mood: Mood) {
  <svg class="portrait outlined child-{child.name}" viewBox="-46 -54 92 92" aria-hidden="true">
    <Head child={child} mood={mood} gaze={Point { x: 1.0, y: 0.0 }}/>
  </svg>
}

view Eyes(mood: Mood, gaze: Point) {
  live shift = 2.8 / max(gaze.x.hypot(gaze.y), 1.0)

  for x in [-10, 10] {
    if mood == :smug {
      <path class="line" d="M {x - 5} 0 q 5 -7 10 0"/>
    } else {
      <circle class="white" cx={x} cy="-2" r="6.5" stroke-width="1.5"/>
      <circle class="ink flat" cx={F64(x) + gaze.x * @shift} cy={gaze.y * @shift - 2.0} r="3.4"/>
    }
  }
  <path class="line" d={mood.brows}/>
}

view BackHair(child: Child) {
  match child {
    :olga => <path
      class="hair"
      d="M -24 0 q -16 8 -11 18 q -9 9 -3 21 q 13 -5 11 -17 q 9 -6 3 -22 M 24 0 q 16 8 11 18 q 9 9 3 21 q -13 -5 -11 -17 q -9 -6 -3 -22"
    />
    :cinder => <path
      class="hair"
      d="M -26 6 Q -42 -14 -32 -38 l 8 10 Q -24 -44 -10 -52 l 3 14 Q 0 -52 12 -56 q -3 12 6 22 l 12 -10 Q 42 -14 26 6 Z"
    />
    :tuppence => <path
      class="hair"
      d="M -22 -18 a 10 10 0 1 0 -14 12 a 10 10 0 1 0 12 14 M 22 -18 a 10 10 0 1 1 14 12 a 10 10 0 1 1 -12 14"
    />
    :mimi => <circle class="hair" cy="-35" r="14"/>
    :pip => <path
      class="hair"
      d="M -26 2 a 11 11 0 0 1 -4 -20 a 12 12 0 0 1 15 -14 a 17 14 0 0 1 30 0 a 12 12 0 0 1 15 14 a 11 11 0 0 1 -4 20 Z"
    />
    :presto => <path class="hair" d="M -33 22 V -6 q 0 -24 33 -24 t 33 24 V 22 Z"/>
    :lofty => <path class="hair" d="M -22 -20 l -14 8 l 6 2 l -5 8 H 35 l -5 -8 l 6 -2 l -14 -8 Z"/>
  }
}

view Headgear(child: Child) {
  match child {
    :olga => <path
      class="hair"
      d="M -28 -2 C -32 -40 32 -40 28 -2 Q 20 -20 0 -23 Q -20 -20 -28 -2"
    />
    :pip => <path class="costume" d="M -26 -12 Q 0 -26 26 -12 l -4 -9 Q 0 -34 -22 -21 Z"/>
    :cinder => <path
      class="hair"
      d="M -25 -12 Q -20 -32 0 -30 Q 20 -32 25 -12 L 10 -22 L 0 -15 L -10 -22 Z"
    />
    :tuppence => <g>
      <path class="costume" d="M -15 -22 L 5 -50 L 17 -21 Q 0 -17 -15 -22"/>
      <circle class="white" cx="5" cy="-51" r="6"/>
    </g>
    :mimi => <g>
      <path class="hair" d="M -28 -2 C -32 -40 32 -40 28 -2 Q 24 -18 10 -22 Q -16 -20 -28 -2"/>
      <path class="gold" d="M -14 -27 l -2 -11 l 9 5 l 7 -10 l 7 10 l 9 -5 l -2 11 Z"/>
    </g>
    :presto => <g transform="rotate(-7)">
      <path d="M -20 -22 l -4 -34 h 48 l -4 34 Z" fill="#35284d"/>
      <path class="gold" d="M -20 -22 l -1 -10 h 42 l -1 10 Z"/>
      <rect x="-35" y="-24" width="70" height="7" rx="3" fill="#35284d"/>
    </g>
    :lofty => <path class="costume" d="M -23 -18 Q -20 -42 2 -40 Q 22 -38 24 -24 l 14 3 v 3 Z"/>
  }
}
