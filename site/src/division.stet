// The honest division, which is marked on the cake in such a way that every topping can be seen.
import ./art/geometry { crust_at, hub, stand }
import ./art/lettering { Label, beside_crust, has_room, name_on }
import ./art/notch { NotchLine, NotchSign, under_sign }
import ./art/sponge { Piece }
import ./art/wedges { Wedges }
import ./rules/cake { Cake, sliver_count }
import ./rules/carving { Carving, Slice }

// A cake that's drawn small shrinks toward the front of the stand.
const front = stand.y + 180.0

// The cake is put back together, to show where each slice was cut from.
pub view HonestDivision(cake: Cake, carving: Carving) {
  live center = hub(cake)
  live scale = scale_under_sign(cake, carving.slices)
  live sag = (1.0 - @scale) * (front - @center.y - crust_at(cake, 0).y)

  <NotchSign cake={cake} sag={@sag}/>
  <g
    class="honest"
    transform="translate({@center.x} {front}) scale({@scale}) translate(0 {@center.y - front})"
  >
    <Piece cake={cake} from={0} to={sliver_count}>
      <Wedges cake={cake} slices={carving.slices}/>
      <NotchLine cake={cake}/>
    </Piece>
    for slice in carving.slices {
      <Label
        owner={slice.owner}
        place={beside_crust(cake, slice.from + slice.to)}
        words={caption(slice)}
        is_tight={not has_room(slice, caption(slice))}
      />
    }
  </g>
}

fn caption(slice: Slice) -> Text { "{name_on(slice)} {slice.width()}" }

// A tall cake leaves its names no room under the notch's sign, so it's drawn just small enough.
fn scale_under_sign(cake: Cake, slices: [Slice]) -> F64 {
  var top = under_sign
  for slice in slices {
    top = min(top, hub(cake).y + beside_crust(cake, slice.from + slice.to).top_of(caption(slice)))
  }

  (front - under_sign) / (front - top)
}
