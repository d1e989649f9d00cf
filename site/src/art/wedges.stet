// Slices that are marked on the cake, and not yet cut from it.
import ../rules/cake { Cake, sliver_count }
import ../rules/carving { Slice }
import ./geometry { crust_at, outline }

// These are drawn on the icing, with the hub at the origin.
pub view Wedges(cake: Cake, slices: [Slice]) {
  for slice in slices {
    <path class="wedge child-{slice.owner.name}" d={outline(cake, slice.from, slice.to)}/>
  }
  for slice in slices {
    if slice.to == sliver_count { continue }
    <path class="divide" d="M 0 0 L {crust_at(cake, slice.to).xy()}"/>
  }
}
