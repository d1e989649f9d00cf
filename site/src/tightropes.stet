// Envy, drawn as tightropes.
import ./art/geometry { Point, feet_of, plate_of }
import ./rules/cast { Child }
import ./rules/envy { Rope, taut }

const deepest_sag = 150.0

fn hands_of(child: Child) -> Point { feet_of(child).moved(0.0, -36.0) }

fn peg_of(plate: Child) -> Point { plate_of(plate).moved(0.0, 30.0) }

// While a child is in the spotlight, the others' ropes fade so that the cake can be seen.
pub view Tightropes(ropes: [Rope], in_spotlight: Child?) {
  for rope in ropes key rope.ends() {
    <Tightrope rope={rope} is_faded={in_spotlight is some(child) and child != rope.child}/>
  }
}

view Tightrope(rope: Rope, is_faded: Bool) {
  live start = hands_of(rope.child)
  live end = peg_of(rope.plate)
  live sag = if rope.is_taut() { 0.0 } else { deepest_sag * (1.15 - F64(rope.tension) / F64(taut)) }
  live path = "M {@start.xy()} Q {@start.toward(@end, 0.5).moved(0.0, @sag).xy()} {@end.xy()}"

  <g
    class="rope child-{rope.child.name}"
    class.taut={rope.is_taut()}
    class.faded={is_faded}
    data-from={rope.child.name}
    data-to={rope.plate.name}
  >
    <path class="casing" d={@path} pathLength="1"/>
    <path class="strand" d={@path} pathLength="1"/>
    <path class="twist" d={@path}/>
    <circle class="costume" cx={@start.x} cy={@start.y} r="5"/>
    <circle class="gold" cx={@end.x} cy={@end.y} r="6"/>
    if rope.is_taut() {
      <Monster from={@start.toward(@end, 0.25)} to={@start.toward(@end, 0.8)}/>
    }
  </g>
}

// The green-eyed monster walks any rope that's tight enough.
view Monster(from: Point, to: Point) {
  live seconds = 3.0 + from.distance_to(to) / 50.0

  <g transform="translate({from.xy()})">
    <g
      class="monster"
      style.--across="{to.x - from.x}px"
      style.--down="{to.y - from.y}px"
      style.animation-duration="{@seconds}s"
    >
      <g class="wobble" stroke-width="2">
        <path d="M -5 0 v -10 M 5 0 v -10" stroke-width="3"/>
        <path class="hide" d="M -12 -9 Q -16 -22 -11 -38 l 7 6 h 8 l 7 -6 Q 16 -22 12 -9 Z"/>
        <circle class="white" cy="-23" r="6.5" stroke-width="1.2"/>
        <circle cy="-23" r="2.6" fill="#1c7a1c" stroke="#1c7a1c"/>
        <path class="pole" d="M -28 -9 Q 0 -17 28 -9"/>
      </g>
    </g>
  </g>
}

// A rope that has just snapped flies apart, and fades away.
pub view SnappedRope(rope: Rope) {
  live ends = [hands_of(rope.child), peg_of(rope.plate)]
  live middle = @ends[0].toward(@ends[1], 0.5)

  <g class="snapped child-{rope.child.name}">
    for i, end in @ends key i {
      half = "M 0 0 L {@middle.moved(-end.x, -end.y).xy()}"
      <g transform="translate({end.xy()})">
        <g class="half"><path class="casing" d={half}/><path class="strand" d={half}/></g>
      </g>
    }
    <g transform="translate({@middle.xy()})"><text>"SNAP!"</text></g>
  </g>
}
