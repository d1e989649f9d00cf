// The names that run along the crust, and the room that they take.
import math { tau }
import ../rules/cake { Cake, sliver_count }
import ../rules/carving { Slice }
import ../rules/cast { Child }
import ./geometry { Point, on_top, radius_of }

// Words are never measured, so these are estimates for the type in lettering.css.
const letter_width = 16.0
pub const letter_height = 26.0

// This is about the least crust that a sliver has.
const sliver_width = 32.0

pub fn width_of(words: Str) -> F64 { letter_width * F64(words.size) }

pub fn has_room(slice: Slice, words: Str) -> Bool {
  width_of(words) <= sliver_width * F64(slice.width())
}

pub fn name_on(slice: Slice) -> Text {
  if has_room(slice, slice.owner.called) { slice.owner.called } else { slice.owner.monogram() }
}

// Where a line of words is centered, and how far it's turned clockwise.
pub data Lettering { center: Point, degrees: F64 }

// How far a point is from the middle of the words, along their line and across it.
pub fn Lettering.distances_to(self, point: Point) -> (F64, F64) {
  (x, y, turn) = (point.x - @center.x, point.y - @center.y, @degrees * tau / 360.0)
  ((x * turn.cos() + y * turn.sin()).abs(), (y * turn.cos() - x * turn.sin()).abs())
}

// How high the words reach at most, where one end is tipped up. Their letters may be an eighth
// wider than most, and their capitals and outline stand above the rest.
pub fn Lettering.top_of(self, words: Str) -> F64 {
  (half_width, half_height) = (width_of(words) * 1.125 / 2.0, letter_height / 2.0 + 7.0)
  @center.y - half_height - half_width * (@degrees * tau / 360.0).sin().abs()
}

// Words run along the crust, just outside the cake, where they cover no topping. Their place is
// counted in half slivers from the notch.
pub fn beside_crust(cake: Cake, halves: Int) -> Lettering {
  around = F64(halves) / 2.0
  var radius = 0.0
  for sliver in halves / 2 - 2..=halves / 2 + 2 { radius = max(radius, radius_of(cake, sliver)) }

  // Toppings at the back stand up past the crust.
  along = on_top(around + F64(sliver_count) / 4.0, 1.0)
  center = on_top(around, radius + 27.0).moved(0.0, -10.0 * max(along.x, 0.0))
  Lettering { center, degrees: (along.y / along.x).atan() * 360.0 / tau }
}

pub view Label(owner: Child, place: Lettering, words: Str, is_tight: Bool = false) {
  <text
    class="child-{owner.name}"
    class.tight={is_tight}
    y="9"
    transform="translate({place.center.xy()}) rotate({place.degrees})"
  >
    {words}
  </text>
}
