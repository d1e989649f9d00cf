// A diagram on the empty stand, which shows where each slice was cut from.
import ./art/geometry { cake_depth, hub, on_top, outline, radius_of }
import ./rules/cake { Cake }
import ./rules/carving { Carving }

pub view Plan(cake: Cake, carving: Carving) {
  <g class="plan" transform="translate({hub(cake).moved(0.0, cake_depth).xy()})">
    for slice in carving.slices {
      middle = F64(slice.from + slice.to) / 2.0
      label = on_top(middle, 0.72 * radius_of(cake, (slice.from + slice.to) / 2))
      <g class="child-{slice.owner.name}">
        <path class="costume" d={outline(cake, slice.from, slice.to)}/>
        <text class="ink flat" x={label.x} y={label.y + 7.0}>
          "{slice.owner.monogram()} {slice.width()}"
        </text>
      </g>
    }
  </g>
}
