// A flag is planted at the crust, and leans out along its sliver, away from the toppings.
import ../rules/cake { Cake, sliver_count }
import ../rules/cast { Child }
import ./geometry {
  Point, between, booth_of, helping_of, hub, nameplate_box, on_top, radius_of, room_for_badge,
}
import ./notch { sign_bounds }
import ./sponge { placed_toppings }
import ./toppings { topping_box }

// This far past the crust, a banner leaves room for a chalked name.
const farthest_lean = 92.0

// A banner's cloth, measured from its middle.
pub const banner_box = between(-18.0, -13.0, 18.0, 13.0)
const swallowtail_depth = 7.0
const with_outline = banner_box.grown(3.0, 3.0)

// The foot of the pole and the middle of the banner are measured from the hub.
pub data Flag { key child: Child, foot: Point, banner: Point }

// The banner goes as far out as it can without covering a topping, whether on the cake or on a
// plate, and covers as little of the signs as that allows. Serving a slice never moves it.
pub fn Flag.new(cake: Cake, child: Child, sliver: Int) -> Flag {
  (around, radius, center) = (F64(sliver) + 0.5, radius_of(cake, sliver), hub(cake))
  toppings = placed_toppings(cake, 0, sliver_count)
    .map(((at, _)) => topping_box.placed_at(at).placed_at(center))
  nameplates = Child.all.map(owner => nameplate_box.placed_at(booth_of(owner)))
  food = toppings + Child.all.map(helping_of)
  signs = nameplates + Child.all.map(room_for_badge) + [sign_bounds(cake)]

  places = List.filled_by(23, step => on_top(around, radius + farthest_lean - 4.0 * F64(step)))
  banner = places.min_by(place => {
    cloth = with_outline.placed_at(center.moved(place.x, place.y))
    (food.sum(box => cloth.overlap(box)), signs.sum(box => cloth.overlap(box)))
  })

  Flag { child, foot: on_top(around, radius * 0.97), banner: banner else panic("there's no place") }
}

// This is drawn on the icing, under the toppings, with the hub at the origin.
pub view FlagPole(flag: Flag) {
  live path = "M {flag.foot.xy()} L {flag.banner.xy()}"

  <g class="pole child-{flag.child.name}">
    <path class="casing" d={@path}/>
    <circle class="costume" cx={flag.foot.x} cy={flag.foot.y} r="5"/>
    <path class="stick" d={@path}/>
  </g>
}

pub view FlagBanner(cake: Cake, flag: Flag) {
  (left, right, top, bottom) =
    (banner_box.left(), banner_box.right(), banner_box.top(), banner_box.bottom())

  <g
    class="flag child-{flag.child.name}"
    transform="translate({hub(cake).moved(flag.banner.x, flag.banner.y).xy()})"
  >
    <path
      class="costume"
      d="M {left} {top} H {right} L {right - swallowtail_depth} 0 L {right} {bottom} H {left} Z"
    />
    <text class="ink flat" x="-3" y="6">{flag.child.monogram()}</text>
  </g>
}
