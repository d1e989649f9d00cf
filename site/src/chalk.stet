// The plan as it's chalked on the cake, and the dragging of its marks.
import ./art/flag { banner_box }
import ./art/geometry { Point, crust_at, cut_toward, hub }
import ./art/lettering { Label, Lettering, beside_crust, letter_height, name_on, width_of }
import ./art/wedges { Wedges }
import ./clues { flags }
import ./game
import ./oval { Oval }
import ./rules/cake { Cake, sliver_count }
import ./rules/carving { Slice }
import ./rules/plan { Plan }
import ./rules/show { Show }

const banner_gap = 4.0

// This is drawn on the icing, with the hub at the origin.
pub view ChalkMarks(cake: Cake, slices: [Slice], has_knobs: Bool) {
  <g class="chalk">
    <Wedges cake={cake} slices={slices}/>
    for slice in slices {
      if not has_knobs or slice.to == sliver_count { continue }
      end = crust_at(cake, slice.to)
      <circle class="knob gold" cx={end.x} cy={end.y} r="11"/>
    }
  </g>
}

pub view ChalkedNames(show: Show, slices: [Slice]) {
  live cake = show.evening.cake
  live banners = flags(show).map(flag => flag.banner)

  <g class="chalked-names" transform="translate({hub(@cake).xy()})">
    for slice in slices {
      words = name_on(slice)
      <Label owner={slice.owner} place={clear_of(@banners, @cake, slice, words)} words={words}/>
    }
  </g>
}

// A name is in the middle of its slice, unless it has to step aside for a flag.
fn clear_of(banners: [Point], cake: Cake, slice: Slice, words: Str) -> Lettering {
  spare = min(slice.width() - 1, 3)
  steps = List.filled_by(2 * spare + 1, i => i - spare).sorted_by(step => step.abs())
  places = steps.map(step => beside_crust(cake, slice.from + slice.to + step))

  // A banner is out of the way once its middle is this far off, along the name or across it.
  clear_along = (width_of(words) + banner_box.width) / 2.0 + banner_gap
  clear_across = (letter_height + banner_box.height) / 2.0
  clearest = places.min_by(place => banners.sum(banner => {
    (along, across) = place.distances_to(banner)
    if across < clear_across { max(clear_along - along, 0.0) } else { 0.0 }
  }))

  clearest else panic("a slice has no middle")
}

// A press on the cake takes hold of the nearest mark that can move, until it's let go.
pub view ChalkArea(plan: Plan) {
  var held: Int? = none

  fn grab(pointer: Point) {
    cut = cut_toward(pointer, 0, sliver_count)
    movable = game.chalked.filter(slice => slice.to < sliver_count)
    nearest = movable.min_by(slice => (cut - slice.to).abs())
    @held = plan.marks.find_where(mark => mark == nearest?.to)
    pull(pointer)
  }

  fn pull(pointer: Point) {
    place = @held else return
    game.chalk(:move_mark(place, cut_toward(pointer, plan.start_of(place), plan.marks[place + 1])))
  }

  <Oval on.grab={grab(value)} on.pull={pull(value)}/>
}
