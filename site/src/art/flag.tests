import math { tau }
import ../rules/bakery { bake }
import ../rules/evening { Evening }

// The middle of each child's banner, on the stage.
fn banners(evening: Evening) -> List<Point> {
  evening.honest_carving.slices.map(slice => {
    flag = Flag(evening.cake, slice.owner, (slice.from + slice.to) / 2)
    hub(evening.cake).moved(flag.banner.x, flag.banner.y)
  })
}

// Whether a banner is clear of what reaches this far to each side of a point, and above and below.
fn is_clear(banner: Point, of: Point, aside: F64, above: F64, below: F64) -> Bool {
  (banner.x - of.x).abs() >= aside + 19.0 or not (-above - 14.0 < banner.y - of.y < below + 14.0)
}

fn hides_nothing(evening: Evening) -> Bool {
  (center, planted) = (hub(evening.cake), banners(evening))
  toppings =
    placed_toppings(evening.cake, 0, sliver_count).map(((at, _)) => center.moved(at.x, at.y))

  // An elephant's trunk, a seal's ball and the points of a star reach farthest.
  planted.all(banner => {
    toppings.all(topping => is_clear(banner, topping, 27.0, 36.0, 11.0))
      and Child.all.all(child => is_clear(banner, helping_of(child).center, 58.0, 50.0, 50.0))
      and planted.count(other => not is_clear(banner, other, 19.0, 14.0, 14.0)) == 1
  })
}

test "on any cake, no banner covers a topping, a served slice or another banner" (number: u32) {
  set_time_limit(120s)
  expect hides_nothing(bake(number % 999_999 + 1))
}

test "a flag's foot and its banner are both on the middle line of its sliver" (number: u8) {
  cake = bake(number).cake
  for sliver in 0..35 {
    flag = Flag(cake, :pip, sliver)
    for at in [flag.foot, flag.banner] {
      turns = 0.5 - at.x.atan2(at.y / 0.8) / tau
      expect (turns * 35.0 - F64(sliver) - 0.5).abs() < 0.01
    }
  }
}
