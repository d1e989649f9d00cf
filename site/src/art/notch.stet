// Shows where the cutting starts, and which way it goes.
import ../rules/cake { Cake }
import ./geometry { Bounds, Point, between, crust_at, hub }

// The sign hangs under Olga's nameplate, which leaves room for names round the tallest cake.
const sign_y = 232.0

// These are measured from the middle of the sign.
const board = between(-66.0, -15.0, 66.0, 15.0)
const upper_barb = Point { x: 147.0, y: -10.0 }
const arrow_tip = Point { x: 172.0, y: 13.0 }
const lower_barb = Point { x: 139.0, y: 21.0 }

const sign_and_arrow = between(
  board.left(),
  min(board.top(), upper_barb.y),
  arrow_tip.x,
  max(board.bottom(), lower_barb.y),
)

// Whatever is below this is clear of the sign, its arrow and their outline.
pub const under_sign = sign_y + sign_and_arrow.bottom() + 2.0

pub fn sign_bounds(cake: Cake) -> Bounds {
  sign_and_arrow.placed_at(Point { x: hub(cake).x, y: sign_y })
}

// This is drawn on the icing, with the hub at the origin.
pub view NotchLine(cake: Cake) {
  <path class="notch-line" d="M 0 0 L {crust_at(cake, 0).xy()}"/>
}

// The post reaches `sag` farther down, to a cake that's drawn small.
pub view NotchSign(cake: Cake, sag: F64 = 0.0) {
  live center = hub(cake)
  live post = "M 0 0 V {@center.y + crust_at(cake, 0).y + sag - sign_y}"
  shaft = "M 60 0 Q 110 -2 146 6"

  <g class="notch" transform="translate({@center.x} {sign_y})">
    <path class="line casing" d="{@post} {shaft}"/>
    <path class="white arrow" d="M {upper_barb.xy()} L {arrow_tip.xy()} L {lower_barb.xy()} Z"/>
    <path class="line stick" d="{@post} {shaft}"/>
    <rect
      class="white"
      x={board.left()}
      y={board.top()}
      width={board.width}
      height={board.height}
      rx="15"
    />
    <text class="red flat" y="9">"Notch"</text>
  </g>
}
