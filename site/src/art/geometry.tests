import ../rules/bakery { bake }
import ./sponge { placed_toppings }

// Whether a point is under a line of words that's 28 high, and has room for its piece's name.
fn Lettering.covers(self, point: Point, slivers: Int) -> Bool {
  (x, y, turn) = (point.x - @center.x, point.y - @center.y, @degrees * tau / 360.0)
  (along, across) = (x * turn.cos() + y * turn.sin(), y * turn.cos() - x * turn.sin())
  along.abs() < 17.0 * F64(min(slivers, 4)) and across.abs() < 14.0
}

test "on any cake, the name of any slice is clear of every topping" (number: u16) {
  set_time_limit(120s)
  cake = bake(number).cake

  // A candle's flame, an elephant's trunk, a lion's tail and the foot of a rose reach farthest.
  tips = placed_toppings(cake, 0, sliver_count).flat_map(((at, _)) => {
    [at.moved(0.0, -34.0), at.moved(-26.0, -4.0), at.moved(24.0, -12.0), at.moved(0.0, 10.0)]
  })

  for slivers in [1, 2, 3, 4, 5] {
    for from in 0..=sliver_count - slivers {
      lettering = beside_crust(cake, from, from + slivers)
      expect not tips.any(tip => lettering.covers(tip, slivers))
    }
  }
}
