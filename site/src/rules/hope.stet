// What a waiting child can still hope for, which is only a slice that can be cut.
import ./cake { Cake, sliver_count }
import ./carving { Carving }
import ./taste { Taste }

// The size of the best slice that a waiting child with this taste could still be served. At each
// place in the order, that's what remains when the others get one sliver each.
pub fn hope(taste: Taste, cake: Cake, carving: Carving) -> Size {
  others = carving.waiting.size - 1
  var best: Size = 0
  for ahead in 0..=others {
    best = max(best, taste.measure(cake[carving.edge + ahead..sliver_count - (others - ahead)]))
  }

  best
}
