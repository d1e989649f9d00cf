import math { tau }
import ../rules/bakery { bake }

test "each topping is drawn on its own sliver" (number: u8) {
  cake = bake(number).cake
  for sliver in 0..35 {
    for (at, _) in placed_toppings(cake, sliver, sliver + 1) {
      turns = 0.5 - at.x.atan2(at.y / 0.8) / tau
      expect (turns * 35.0).floor() == F64(sliver)
    }
  }
}
