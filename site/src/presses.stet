// A press can bring the slider or the cake to where its button was. Stet drops the second half of a
// double click, but only once it's let go, and those two act as soon as they're touched. So an
// unseen shield takes it instead, and is small enough to leave every other press alone.

var shielded: PointerEvent? = none

pub action shield(click: PointerEvent) {
  restart if running

  // A key clicks at no place.
  @shielded = if click.click_count > 0 { click } else { none }
  await sleep(500ms)
  @shielded = none
}

// Without their defaults, it takes no focus and selects no text, and a finger that outstays it taps
// nothing.
pub view Shield() {
  if @shielded is some(click) {
    <div
      class="shield"
      class.touched={click.touch}
      style.left="{click.client_x}px"
      style.top="{click.client_y}px"
      on.mousedown.prevent={}
      on.touchstart.prevent={}
    ></div>
  }
}
