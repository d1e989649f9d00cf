// A flag is planted at the crust, and leans out along its sliver, away from the toppings.
import ../notch { sign_bounds }
import ../rules/cake { Cake, sliver_count }
import ../rules/cast { Child }
import ./geometry { Point, badge_of, booth_of, helping_of, hub, on_top, radius_of }
import ./sponge { placed_toppings }

// This far past the crust, a banner leaves room for a chalked name.
const farthest_lean = 92.0

// The foot of the pole and the middle of the banner are measured from the hub.
pub data Flag { key child: Child, foot: Point, banner: Point }

// The banner goes as far out as it can without covering a topping, whether on the cake or on a
// plate, and covers as little of the signs as that allows. Serving a slice never moves it.
pub fn Flag.new(cake: Cake, child: Child, sliver: Int) -> Flag {
  (around, radius, center) = (F64(sliver) + 0.5, radius_of(cake, sliver), hub(cake))
  toppings = placed_toppings(cake, 0, sliver_count)
    .map(((at, _)) => center.moved(at.x, at.y - 12.5).box(54.0, 47.0))
  nameplates = Child.all.map(owner => booth_of(owner).moved(0.0, 26.0).box(216.0, 52.0))
  badges = Child.all.map(owner => badge_of(owner).box(108.0, 38.0))
  food = toppings + Child.all.map(helping_of)
  signs = nameplates + badges + [sign_bounds(cake)]

  places = List.filled_by(23, step => on_top(around, radius + farthest_lean - 4.0 * F64(step)))
  banner = places.min_by(place => {
    cloth = center.moved(place.x, place.y).box(39.0, 29.0)
    (food.sum(box => cloth.overlap(box)), signs.sum(box => cloth.overlap(box)))
  })

  Flag { child, foot: on_top(around, radius * 0.97), banner: banner else panic("there's no place") }
}

// This is drawn on the icing, under the toppings, with the hub at the origin.
pub view Pole(flag: Flag) {
  live path = "M {flag.foot.xy()} L {flag.banner.xy()}"

  <g class="pole child-{flag.child.name}">
    <path class="casing" d={@path}/>
    <circle class="costume" cx={flag.foot.x} cy={flag.foot.y} r="5"/>
    <path class="stick" d={@path}/>
  </g>
}

pub view Banner(cake: Cake, flag: Flag) {
  <g
    class="flag child-{flag.child.name}"
    transform="translate({hub(cake).moved(flag.foot.x, flag.foot.y).xy()})"
  >
    <g transform="translate({flag.banner.moved(-flag.foot.x, -flag.foot.y).xy()})">
      <path class="costume" d="M -18 -13 H 18 l -7 13 l 7 13 H -18 Z"/>
      <text class="ink flat" x="-3" y="6">{flag.child.monogram()}</text>
    </g>
  </g>
}
