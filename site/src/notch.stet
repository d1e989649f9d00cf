// Shows where the cutting starts, and which way it goes.
import ./art/geometry { Bounds, Point, crust_at, hub }
import ./rules/cake { Cake }

// The sign hangs under Olga's nameplate, which leaves room for names round the tallest cake.
const sign_y = 232.0

// Whatever is below this is clear of the sign and its arrow.
pub const under_sign = sign_y + 23.0

// The box round the sign and its arrow.
pub fn sign_bounds(cake: Cake) -> Bounds {
  Point { x: hub(cake).x + 53.0, y: sign_y + 3.0 }.box(238.0, 36.0)
}

// This is drawn on the icing, with the hub at the origin.
pub view NotchLine(cake: Cake) {
  <path class="notch-line" d="M 0 0 L {crust_at(cake, 0).xy()}"/>
}

// The post reaches `sag` farther down, to a cake that's drawn small.
pub view NotchSign(cake: Cake, sag: F64 = 0.0) {
  live center = hub(cake)
  live post = "M 0 0 V {@center.y + crust_at(cake, 0).y + sag - sign_y}"
  shaft = "M 60 0 Q 110 -2 146 6"

  <g class="notch" transform="translate({@center.x} {sign_y})">
    <path class="line casing" d="{@post} {shaft}"/>
    <path class="white arrow" d="M 147 -10 L 172 13 L 139 21 Z"/>
    <path class="line stick" d="{@post} {shaft}"/>
    <rect class="white" x="-66" y="-15" width="132" height="30" rx="15"/>
    <text class="red flat" y="9">"Notch"</text>
  </g>
}
