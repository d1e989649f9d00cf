// What a waiting child can still hope for, which is only a slice that can be cut.
import ./cake { Cake, Cut, sliver_count }
import ./carving { Carving }
import ./cast { Child }
import ./taste { Taste, more_cake_is_never_smaller }

// Whether that many children can share that many slivers, with some for each and none left over.
spec fn can_share(children: Int, slivers: Int) -> Bool {
  if children == 0 { slivers == 0 } else { slivers >= children }
}

// Whether one of those waiting could get this slice, with some of the others served ahead of them.
pub spec fn can_be_cut(edge: Int, waiting: Int, from: Int, to: Int) -> Bool {
  from < to and any ahead in 0..waiting {
    can_share(ahead, from - edge) and can_share(waiting - 1 - ahead, sliver_count - to)
  }
}

// That's just what serving allows: the slice can be served now, or can be cut after some next one.
pub proof fn can_be_cut_by_serving(carving: Carving, child: Child, from: Cut, to: Cut) {
  require carving.waiting.has(child)
  claim can_be_cut(carving.edge, carving.waiting.size, from, to)
    == if from == carving.edge {
      carving.allows(child, to)
    } else {
      any cut: Cut {
        carving.allows(child, cut) and can_be_cut(cut, carving.waiting.size - 1, from, to)
      }
    }
}

// The size of the best slice that a waiting child with this taste could still be served.
pub fn hope(taste: Taste, cake: Cake, carving: Carving) -> Size {
  claim every from: Cut {
    every to: Cut {
      if can_be_cut(carving.edge, carving.waiting.size, from, to) {
        taste.measure(cake[from..to]) <= result
      }
    }
  }

  claim carving.is_finished() or any from: Cut {
    any to: Cut {
      can_be_cut(carving.edge, carving.waiting.size, from, to)
        and taste.measure(cake[from..to]) == result
    }
  }

  // At each place in the order, the best is what remains when the others get one sliver each.
  (edge, waiting) = (carving.edge, carving.waiting.size)
  var best: Size = 0
  for ahead in 0..waiting {
    invariant every from: Cut {
      every to: Cut {
        every earlier in 0..ahead {
          if edge + earlier <= from < to <= sliver_count - (waiting - 1 - earlier) {
            taste.measure(cake[from..to]) <= best
          }
        }
      }
    }

    invariant if ahead == 0 {
      best == 0
    } else {
      any from: Cut {
        any to: Cut {
          can_be_cut(edge, waiting, from, to) and taste.measure(cake[from..to]) == best
        }
      }
    }

    (start, end) = (edge + ahead, sliver_count - (waiting - 1 - ahead))
    size = taste.measure(cake[start..end])
    prove can_be_cut(edge, waiting, start, end)
    prove every from: Cut {
      every to: Cut {
        if start <= from < to <= end { taste.measure(cake[from..to]) <= size }
      }
    } by {
      more_cake_is_never_smaller(taste, cake[start..end], from - start, to - start)
    }

    best = max(best, size)
  }

  best
}
