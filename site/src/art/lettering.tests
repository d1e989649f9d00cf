import ../rules/bakery { bake }
import ./sponge { placed_toppings }

// Whether a point is under a line of words that's as big as "Tuppence 10".
fn Lettering.covers(self, point: Point) -> Bool {
  (x, y, turn) = (point.x - @center.x, point.y - @center.y, @degrees * tau / 360.0)
  (along, across) = (x * turn.cos() + y * turn.sin(), y * turn.cos() - x * turn.sin())
  along.abs() < 86.0 and across.abs() < 14.0
}

test "on any cake, the name of any slice is clear of every topping" (number: u16) {
  set_time_limit(120s)
  cake = bake(number).cake

  // A candle's flame, an elephant's trunk, a lion's tail and the foot of a rose reach farthest.
  tips = placed_toppings(cake, 0, sliver_count).flat_map(((at, _)) => {
    [at.moved(0.0, -34.0), at.moved(-26.0, -4.0), at.moved(24.0, -12.0), at.moved(0.0, 10.0)]
  })

  for halves in 1..2 * sliver_count {
    lettering = beside_crust(cake, halves)
    expect not tips.any(tip => lettering.covers(tip))
  }
}
