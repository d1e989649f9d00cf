// A division that's marked on the cake, in such a way that every topping can still be seen.
import ./art/geometry { beside_crust, crust_at, hub, outline }
import ./art/sponge { Piece }
import ./notch { NotchLine }
import ./rules/cake { Cake, sliver_count }
import ./rules/carving { Carving, Slice }

// The cake is put back together, to show where each slice was cut from.
pub view HonestDivision(cake: Cake, carving: Carving) {
  <g class="honest" transform="translate({hub(cake).xy()})">
    <Piece cake={cake} from={0} to={sliver_count}>
      <Wedges cake={cake} slices={carving.slices}/>
      <NotchLine cake={cake}/>
    </Piece>
    for slice in carving.slices {
      <Label cake={cake} slice={slice} words="{slice.owner.monogram()} {slice.width()}"/>
    }
  </g>
}

// These are drawn on the icing, with the hub at the origin.
pub view Wedges(cake: Cake, slices: [Slice]) {
  for slice in slices {
    <path class="wedge child-{slice.owner.name}" d={outline(cake, slice.from, slice.to)}/>
  }
  for slice in slices {
    if slice.to < sliver_count {
      <path class="divide" d="M 0 0 L {crust_at(cake, slice.to).xy()}"/>
    }
  }
}

view Label(cake: Cake, slice: Slice, words: Str) {
  live place = beside_crust(cake, slice.from, slice.to)

  <text
    class="costume child-{slice.owner.name}"
    y="9"
    transform="translate({@place.center.xy()}) rotate({@place.degrees})"
  >
    {words}
  </text>
}
