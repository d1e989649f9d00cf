// The house cake, which was laid out by hand. It's the first that a player meets, so it's gentle.
import ./cake { Cake, Reach, Sliver, Topping }
import ./carving { Carving }
import ./cast { Child }
import ./evening { Evening, Tastes }

const tastes: Tastes = [:weight, :cherries, :candles, :elephant, :width, :stars, :length]
const tattlers: List<Child> = [:tuppence, :lofty]

// Each child's honest share, clockwise from the notch.
const shares: List<(Child, List<(Reach, List<Topping>)>)> = [
  (
    :pip,
    [(18, [:cherry]), (19, [:cherry, :cherry]), (20, [:star]), (21, [:cherry, :cherry]), (22, [])],
  ),
  (:lofty, [(23, [:rose]), (24, []), (25, [:candle, :cherry]), (24, [])]),
  (
    :olga,
    [(23, [:star]), (23, []), (23, [:lion]), (22, []), (22, [:cherry, :rose]), (21, [:candle])],
  ),
  (:presto, [(20, [:star]), (19, [:star, :cherry]), (19, [:rose]), (19, [:star, :star])]),
  (:tuppence, [(19, []), (20, [:elephant]), (20, []), (19, [:cherry, :rose])]),
  (:cinder, [(19, [:candle]), (18, [:candle]), (17, [:star, :candle]), (16, [:candle])]),
  (
    :mimi,
    [
      (15, [:rose]),
      (15, []),
      (14, [:cherry]),
      (14, [:candle]),
      (15, [:star]),
      (15, []),
      (16, [:seal]),
      (17, []),
    ],
  ),
]

// This is worked out by the build, so a mistake above can never reach a player.
pub const house_evening = lay_out()

fn lay_out() -> Evening {
  var slivers = List<Sliver>(), carving = Carving()
  for (child, share) in shares {
    for (reach, toppings) in share { slivers.push(Sliver { reach, toppings }) }
    if not carving.serve(child, slivers.size) { panic("a share can't be served") }
  }

  cake = Cake.of(slivers) else panic("the shares don't make one cake")
  Evening.checked(cake, tastes, carving, tattlers) else panic("the shares leave someone jealous")
}
