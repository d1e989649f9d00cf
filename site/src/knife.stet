// The knife, which swings about the cake's hub like the hand of a clock.
import ./art/geometry { Point, cut_toward, hub, on_top, radius_at, squash }
import ./game
import ./oval { Oval, swing_corner, swing_height, swing_width }
import ./rules/cake { Cake, Cut, sliver_count }

// From the crust to the far side of the knob.
const handle_length = 88.0

pub view Knife(cake: Cake, cut: Cut) {
  live length = radius_at(cake, cut) + 8.0

  <g transform="translate({hub(cake).xy()}) scale(1 {squash})">
    <g class="knife" style.rotate="{360.0 * F64(cut) / F64(sliver_count)}deg">
      <path class="blade" d="M 0 0 V {-@length} h 15 V -110 Q 13 -40 0 0"/>
      <g transform="translate(8 {-@length})">
        <rect class="ink" x="-10" y="-64" width="20" height="64" rx="8"/>
        <rect class="gold" x="-20" y="-8" width="40" height="10" rx="5"/>
        <circle class="gold" cy="-64" r="15"/>
        <path class="line" d="M -4 -69 l -5 5 l 5 5 M 4 -69 l 5 5 l -5 5"/>
      </g>
    </g>
  </g>
}

// A press or a drag on the cake swings the knife. The handle can stick out of the oval or lie over
// a booth, so a smaller one follows the handle.
pub view SwingArea(cake: Cake, cut: Cut) {
  live handle = on_top(F64(cut), radius_at(cake, cut) + handle_length / 2.0)
  live grip = hub(cake).moved(@handle.x - swing_corner.x, @handle.y - swing_corner.y)

  <Oval on.grab={swing_toward(value)} on.pull={swing_toward(value)}>
    <div
      class="grip"
      style.left="{100.0 * @grip.x / swing_width}%"
      style.top="{100.0 * @grip.y / swing_height}%"
      style.width="{100.0 * handle_length / swing_width}%"
      style.height="{100.0 * handle_length * squash / swing_height}%"
    ></div>
  </Oval>
}

fn swing_toward(pointer: Point) {
  carving = game.show.carving
  game.swing_knife(cut_toward(pointer, carving.nearest_cut(), carving.farthest_cut()))
}
