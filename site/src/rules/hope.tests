import random
import ./bakery { bake }
import ./cast { Child }
import ./house { house_evening }

fn hope_after_olga(cut: Int, taste: Taste) -> Int {
  var carving = Carving()
  expect carving.serve(:olga, cut)
  hope(taste, house_evening.cake, carving)
}

test "hope leaves a sliver for each of the others" {
  expect [15, 16, 17, 29].map(cut => hope_after_olga(cut, :width)) == [15, 14, 13, 1]
}

test "the best place in the order may be neither the next nor the last" {
  // The last six slivers have a cherry, a candle, a star, nothing, the seal and nothing.
  expect [Taste.cherries, :candles, :stars, :seal, :crowd, :roses].map(
    taste => hope_after_olga(29, taste)
  ) == [1, 1, 1, 1, 1, 0]
}

// Tries every way to go on serving until the child has a slice.
fn best_by_playing(taste: Taste, cake: Cake, carving: Carving, child: Child) -> Int {
  if carving.slice_of(child) is some(slice) { return taste.size_of(cake, slice) }
  var best = 0
  for next in carving.waiting {
    for cut in carving.edge..=sliver_count {
      var after = copy carving
      if after.serve(next, cut) { best = max(best, best_by_playing(taste, cake, after, child)) }
    }
  }

  best
}

test "hope is the best that any way of playing on would give" (
  number: u8,
  taste: Taste,
  seed: Int,
) {
  set_time_limit(120s)
  cake = bake(number).cake
  var carving = Carving(), rng = random.new(seed)

  // A big first slice leaves few enough ways to try them all.
  for child in Child.all[..6] {
    expect carving.serve(child, carving.within_swing(max(carving.edge, 24) + rng.below(4)))
    if carving.waiting.size > 4 { continue }
    expect hope(taste, cake, carving) == best_by_playing(taste, cake, carving, :lofty)
  }
}
