// A division that's marked on the cake, in such a way that every topping can still be seen.
import ./art/flag { banner_box }
import ./art/geometry { Point, crust_at, hub, outline, stand }
import ./art/lettering {
  Label, Lettering, beside_crust, has_room, letter_height, name_on, width_of,
}
import ./art/notch { NotchLine, NotchSign, under_sign }
import ./art/sponge { Piece }
import ./clues { flags }
import ./rules/cake { Cake, sliver_count }
import ./rules/carving { Carving, Slice }
import ./rules/show { Show }

// A cake that's drawn small shrinks toward the front of the stand.
const front = stand.y + 180.0

const banner_gap = 4.0

// The cake is put back together, to show where each slice was cut from.
pub view HonestDivision(cake: Cake, carving: Carving) {
  live center = hub(cake)
  live scale = scale_under_sign(cake, carving.slices)
  live sag = (1.0 - @scale) * (front - @center.y - crust_at(cake, 0).y)

  <NotchSign cake={cake} sag={@sag}/>
  <g
    class="honest"
    transform="translate({@center.x} {front}) scale({@scale}) translate(0 {@center.y - front})"
  >
    <Piece cake={cake} from={0} to={sliver_count}>
      <Wedges cake={cake} slices={carving.slices}/>
      <NotchLine cake={cake}/>
    </Piece>
    for slice in carving.slices {
      <Label
        owner={slice.owner}
        place={beside_crust(cake, slice.from + slice.to)}
        words={caption(slice)}
        is_tight={not has_room(slice, caption(slice))}
      />
    }
  </g>
}

fn caption(slice: Slice) -> Text { "{name_on(slice)} {slice.width()}" }

// A tall cake leaves its names no room under the notch's sign, so it's drawn just small enough.
fn scale_under_sign(cake: Cake, slices: [Slice]) -> F64 {
  var top = under_sign
  for slice in slices {
    top = min(top, hub(cake).y + beside_crust(cake, slice.from + slice.to).top_of(caption(slice)))
  }

  (front - under_sign) / (front - top)
}

// These are drawn on the icing, with the hub at the origin.
pub view Wedges(cake: Cake, slices: [Slice], has_knobs: Bool = false) {
  for slice in slices {
    <path class="wedge child-{slice.owner.name}" d={outline(cake, slice.from, slice.to)}/>
  }
  for slice in slices {
    if slice.to == sliver_count { continue }
    end = crust_at(cake, slice.to)
    <path class="divide" d="M 0 0 L {end.xy()}"/>
    if has_knobs { <circle class="knob gold" cx={end.x} cy={end.y} r="11"/> }
  }
}

pub view Names(show: Show, slices: [Slice]) {
  live cake = show.evening.cake
  live banners = flags(show).map(flag => flag.banner)

  <g class="chalked-names" transform="translate({hub(@cake).xy()})">
    for slice in slices {
      words = name_on(slice)
      <Label owner={slice.owner} place={clear_of(@banners, @cake, slice, words)} words={words}/>
    }
  </g>
}

// A name is in the middle of its slice, unless it has to step aside for a flag.
fn clear_of(banners: [Point], cake: Cake, slice: Slice, words: Str) -> Lettering {
  spare = min(slice.width() - 1, 3)
  steps = List.filled_by(2 * spare + 1, i => i - spare).sorted_by(step => step.abs())
  places = steps.map(step => beside_crust(cake, slice.from + slice.to + step))

  // A name and a banner are apart once their middles are this far apart, along the name or across
  // it.
  clear_along = (width_of(words) + banner_box.width) / 2.0 + banner_gap
  clear_across = (letter_height + banner_box.height) / 2.0
  clearest = places.min_by(place => banners.sum(banner => {
    (along, across) = place.distances_to(banner)
    if across < clear_across { max(clear_along - along, 0.0) } else { 0.0 }
  }))

  clearest else panic("a slice has no middle")
}
