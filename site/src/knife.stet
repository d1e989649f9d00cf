// The knife, which swings about the cake's hub like the hand of a clock, and the chalk marks, which
// are dragged in the same way.
import ./art/geometry {
  Point, cut_toward, hub, on_top, radius_at, squash, stage_height, stage_width, stand,
}
import ./game
import ./rules/cake { Cake, Cut, sliver_count }
import ./rules/plan { Plan }

const swing_width = 640.0
const swing_height = 560.0
const swing_corner = stand.moved(-swing_width / 2.0, -swing_height / 2.0)

// From the crust to the far side of the knob.
const handle_length = 88.0

pub view Knife(cake: Cake, cut: Cut) {
  live length = radius_at(cake, cut) + 8.0

  <g transform="translate({hub(cake).xy()}) scale(1 {squash})">
    <g class="knife" style.rotate="{360.0 * F64(cut) / F64(sliver_count)}deg">
      <path class="blade" d="M 0 0 V {-@length} h 15 V -110 Q 13 -40 0 0"/>
      <g transform="translate(8 {-@length})">
        <rect class="ink" x="-10" y="-64" width="20" height="64" rx="8"/>
        <rect class="gold" x="-20" y="-8" width="40" height="10" rx="5"/>
        <circle class="gold" cy="-64" r="15"/>
        <path class="line" d="M -4 -69 l -5 5 l 5 5 M 4 -69 l 5 5 l -5 5"/>
      </g>
    </g>
  </g>
}

// A press or a drag on the cake swings the knife. The handle can stick out of the oval or lie over
// a booth, so a smaller one follows the handle.
pub view SwingArea(cake: Cake, cut: Cut) {
  live handle = on_top(F64(cut), radius_at(cake, cut) + handle_length / 2.0)
  live grip = hub(cake).moved(@handle.x - swing_corner.x, @handle.y - swing_corner.y)

  <Oval on.grab={swing_toward(value)} on.pull={swing_toward(value)}>
    <div
      class="grip"
      style.left="{100.0 * @grip.x / swing_width}%"
      style.top="{100.0 * @grip.y / swing_height}%"
      style.width="{100.0 * handle_length / swing_width}%"
      style.height="{100.0 * handle_length * squash / swing_height}%"
    ></div>
  </Oval>
}

fn swing_toward(pointer: Point) {
  carving = game.show.carving
  game.swing_knife(cut_toward(pointer, carving.nearest_cut(), carving.farthest_cut()))
}

// A press on the cake takes hold of the nearest mark that can move, until it's let go.
pub view ChalkArea(plan: Plan) {
  var held: Int? = none

  fn grab(pointer: Point) {
    cut = cut_toward(pointer, 0, sliver_count)
    movable = game.chalked.filter(slice => slice.to < sliver_count)
    nearest = movable.min_by(slice => (cut - slice.to).abs())
    @held = plan.marks.find_where(mark => mark == nearest?.to)
    pull(pointer)
  }

  fn pull(pointer: Point) {
    place = @held else return
    game.chalk(:move_mark(place, cut_toward(pointer, plan.start_of(place), plan.marks[place + 1])))
  }

  <Oval on.grab={grab(value)} on.pull={pull(value)}/>
}

// An unseen oval over the cake. It tells where a press is, and then where that's dragged to.
view Oval(on.grab: Point, on.pull: Point, children: view() = view() {}) {
  var is_held = false

  <div
    class="swing-area"
    class.held={@is_held}
    style.left="{100.0 * swing_corner.x / stage_width}%"
    style.top="{100.0 * swing_corner.y / stage_height}%"
    style.width="{100.0 * swing_width / stage_width}%"
    style.height="{100.0 * swing_height / stage_height}%"
    on.pointerdown={
      @is_held = event.button == 0
      if @is_held { on.grab(from_hub(event)) }
    }
    on.pointermove={if @is_held { on.pull(from_hub(event)) }}
    on.pointerup={@is_held = false}
    on.pointercancel={@is_held = false}
  >
    children()
  </div>
}

fn from_hub(event: PointerEvent) -> Point {
  center = hub(game.show.evening.cake)
  Point {
    x: stand.x - center.x + (event.x / event.width - 0.5) * swing_width,
    y: stand.y - center.y + (event.y / event.height - 0.5) * swing_height,
  }
}
