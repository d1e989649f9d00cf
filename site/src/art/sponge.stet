// The drawings of the cake and its stand.
import ../rules/cake { Cake, Cut, Topping, sliver_count }
import ./geometry { Point, cake_depth, crust_at, on_top, outline, radius_of, stand }
import ./toppings { ToppingArt }

const origin = Point { x: 0.0, y: 0.0 }

pub view Stand() {
  <g transform="translate({stand.xy()})">
    <ellipse class="dark-gold" cy="13" rx="274" ry="216"/>
    <ellipse class="gold" rx="274" ry="216"/>
    <ellipse class="bulbs" rx="264" ry="207" pathLength="56"/>
    <ellipse class="doily" rx="254" ry="198"/>
  </g>
}

// A piece of the cake, with the hub at the origin. Its parts are drawn from the back to the front.
// The icing is tinted as far as `marked_to`, and the children are drawn on it, under the toppings.
pub view Piece(
  cake: Cake,
  from: Cut,
  to: Cut,
  marked_to: Cut? = none,
  children: view() = view() {},
) {
  live placed = placed_toppings(cake, from, to)

  <g class="piece">
    <CutFace crust={crust_at(cake, from)}/>
    <CutFace crust={crust_at(cake, to)}/>
    for sliver in from..to {
      <Side start={crust_at(cake, sliver)} end={crust_at(cake, sliver + 1)}/>
    }
    <path class="icing" d={outline(cake, from, to)}/>
    if marked_to is some(mark) { <path class="marked" d={outline(cake, from, mark)}/> }
    for cut in from + 1..to { <path class="score" d="M 0 0 L {crust_at(cake, cut).xy()}"/> }
    children()
    for i, (at, topping) in @placed key i {
      <g transform="translate({at.xy()})"><ToppingArt topping={topping}/></g>
    }
  </g>
}

view CutFace(crust: Point) {
  <path class="crumb" d={wall(origin, crust, 0.0, 1.0)}/>
  <path class="red flat" d={wall(origin, crust, 0.28, 0.4)}/>
  <path class="red flat" d={wall(origin, crust, 0.62, 0.74)}/>
}

// One sliver's side only shows if it faces the audience.
view Side(start: Point, end: Point) {
  if end.x < start.x {
    drip = 24.0 + 12.0 * start.x.sin()
    <path class="chocolate" d={wall(start, end, 0.0, 1.0)}/>
    <path class="gold flat" d={wall(start, end, 0.72, 0.84)}/>
    <path
      class="drip"
      d="M {start.xy()} C {start.moved(0.0, drip).xy()} {end.moved(0.0, drip).xy()} {end.xy()}"
    />
    <path d="M {start.moved(0.0, cake_depth).xy()} L {end.moved(0.0, cake_depth).xy()}"/>
  }
}

// A band of the wall below two points, between two shares of the cake's depth.
fn wall(start: Point, end: Point, top: F64, bottom: F64) -> Text {
  (high, low) = (top * cake_depth, bottom * cake_depth)
  corners = [
    start.moved(0.0, high),
    end.moved(0.0, high),
    end.moved(0.0, low),
    start.moved(0.0, low),
  ]
  "M {corners.map(corner => corner.xy()).join(" L ")} Z"
}

// Toppings stand on the middle line of their sliver. Neighbors are staggered to give them room.
pub fn placed_toppings(cake: Cake, from: Cut, to: Cut) -> List<(Point, Topping)> {
  var placed = List<(Point, Topping)>()
  for sliver in from..to {
    for row, topping in cake[sliver].toppings {
      share = 0.88 - 0.32 * F64(row) - 0.16 * F64(sliver % 2)
      placed.push((on_top(F64(sliver) + 0.5, share * radius_of(cake, sliver)), topping))
    }
  }

  placed.sorted_by(((at, _)) => at.y)
}
