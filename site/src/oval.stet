// Where the cake takes a press or a drag, for the knife or for the chalk.
import ./art/geometry { Point, hub, stage_height, stage_width, stand }
import ./game

pub const swing_width = 640.0
pub const swing_height = 560.0
pub const swing_corner = stand.moved(-swing_width / 2.0, -swing_height / 2.0)

// An unseen oval over the cake. It tells where a press is, and then where that's dragged to.
pub view Oval(on.grab: Point, on.pull: Point, children: view() = view() {}) {
  var is_held = false

  <div
    class="swing-area"
    class.held={@is_held}
    style.left="{100.0 * swing_corner.x / stage_width}%"
    style.top="{100.0 * swing_corner.y / stage_height}%"
    style.width="{100.0 * swing_width / stage_width}%"
    style.height="{100.0 * swing_height / stage_height}%"
    on.pointerdown={
      @is_held = event.button == 0
      if @is_held { on.grab(from_hub(event)) }
    }
    on.pointermove={if @is_held { on.pull(from_hub(event)) }}
    on.pointerup={@is_held = false}
    on.pointercancel={@is_held = false}
  >
    children()
  </div>
}

fn from_hub(event: PointerEvent) -> Point {
  center = hub(game.show.evening.cake)
  Point {
    x: stand.x - center.x + (event.x / event.width - 0.5) * swing_width,
    y: stand.y - center.y + (event.y / event.height - 0.5) * swing_height,
  }
}
