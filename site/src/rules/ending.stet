// Whether a carving can still be finished fairly, with no patter. The search tries every child at
// every cut, and only turns back from a carving that no fair one begins with.
import ./cake { Cake, Cut, sliver_count }
import ./carving { Carving, Slice, next_slice_can_be_served, slices_make_one_cake }
import ./cast { Child, child_count }
import ./evening { Evening }
import ./taste { Taste, more_cake_is_never_smaller }

// Nobody finds another slice bigger than their own. A tie is a win.
pub spec fn is_fair(evening: Evening, carving: Carving) -> Bool {
  every own in carving.slices {
    every other in carving.slices {
      evening.taste_of(own.owner).size_of(evening.cake, other)
        <= evening.taste_of(own.owner).size_of(evening.cake, own)
    }
  }
}

pub spec fn is_fair_ending(evening: Evening, carving: Carving, ending: Carving) -> Bool {
  ending.is_finished() and ending.begins_with(carving) and is_fair(evening, ending)
}

pub spec fn has_fair_ending(evening: Evening, carving: Carving) -> Bool {
  any ending: Carving { is_fair_ending(evening, carving, ending) }
}

pub proof fn a_whole_cake_has_a_fair_ending(evening: Evening, carving: Carving) {
  require carving.slices.is_empty()
  claim has_fair_ending(evening, carving)

  prove is_fair_ending(evening, carving, evening.honest_carving)
}

spec fn next_in(ending: Carving, carving: Carving) -> Slice { ending.slices[carving.slices.size] }

pub fn can_end_fairly(evening: Evening, carving: Carving) -> Bool {
  claim result == has_fair_ending(evening, carving)

  if carving.slices.is_empty() {
    proof a_whole_cake_has_a_fair_ending(evening, carving)
    return true
  }

  if is_doomed(evening, carving) { return false }
  farthest = farthest_unenvied(evening, carving)
  for at, child in carving.waiting {
    invariant every ending: Carving {
      if is_fair_ending(evening, carving, ending) and not carving.is_finished() {
        not carving.waiting[..at].has(next_in(ending, carving).owner)
      }
    }

    for cut in too_thin_for(evening, carving, child) + 1..=farthest {
      invariant every ending: Carving {
        if is_fair_ending(evening, carving, ending) and next_in(ending, carving).owner == child {
          next_in(ending, carving).to >= cut
        }
      }

      var next = copy carving
      if next.serve(child, cut) and can_end_fairly(evening, next) { return true }
    }
  }

  prove if carving.is_finished() { is_fair_ending(evening, carving, carving) }
  carving.is_finished()
}

fn best_plate(evening: Evening, carving: Carving, judge: Child) -> Size {
  spec taste = evening.taste_of(judge)
  claim every slice in carving.slices { taste.size_of(evening.cake, slice) <= result }
  claim result == 0 or any slice in carving.slices { taste.size_of(evening.cake, slice) == result }

  carving.slices.map(slice => evening.taste_of(judge).size_of(evening.cake, slice)).max() else 0
}

// Some child is jealous already, or is bound to be.
fn is_doomed(evening: Evening, carving: Carving) -> Bool {
  claim result or is_fair(evening, carving)
  claim every ending: Carving { not (result and is_fair_ending(evening, carving, ending)) }

  carving.waiting.any(child => has_too_little_left(evening, carving, child))
    or carving.slices.any(own => has_too_little(evening, carving, own))
}

// All that's on the stand wouldn't match some plate.
fn has_too_little_left(evening: Evening, carving: Carving, child: Child) -> Bool {
  proved require carving.waiting.has(child)
  claim every ending: Carving { not (result and is_fair_ending(evening, carving, ending)) }

  left = evening.taste_of(child).measure(evening.cake[carving.edge..])
  best = best_plate(evening, carving, child)
  prove every ending: Carving {
    if is_fair_ending(evening, carving, ending) { best <= left }
  } by {
    the_stand_would_do(evening, carving, ending, child)
  }

  best > left
}

proof fn the_stand_would_do(evening: Evening, carving: Carving, ending: Carving, child: Child) {
  require is_fair_ending(evening, carving, ending) and carving.waiting.has(child)
  require evening.taste_of(child).measure(evening.cake[carving.edge..]) returns _

  spec taste = evening.taste_of(child)
  claim every slice in carving.slices {
    taste.size_of(evening.cake, slice) <= taste.measure(evening.cake[carving.edge..])
  }

  slices_make_one_cake(ending)
  if ending.slice_of(child) is some(own) {
    prove own.from >= carving.edge
    prove every slice in carving.slices {
      taste.size_of(evening.cake, slice) <= taste.size_of(evening.cake, own)
    }

    more_cake_is_never_smaller(
      taste,
      evening.cake[carving.edge..],
      own.from - carving.edge,
      own.to - carving.edge,
    )
  }
}

// This slice is beaten by another plate, or by one that's still to be cut.
fn has_too_little(evening: Evening, carving: Carving, own: Slice) -> Bool {
  proved require carving.slices.has(own)
  claim result or every other in carving.slices {
    evening.taste_of(own.owner).size_of(evening.cake, other)
      <= evening.taste_of(own.owner).size_of(evening.cake, own)
  }

  claim every ending: Carving { not (result and is_fair_ending(evening, carving, ending)) }

  taste = evening.taste_of(own.owner)
  size = taste.size_of(evening.cake, own)
  best_plate(evening, carving, own.owner) > size
    or not can_be_split(taste, evening.cake, carving.edge, carving.waiting.size, size)
}

// Any next slice that ends here or sooner would leave the child jealous.
fn too_thin_for(evening: Evening, carving: Carving, child: Child) -> Cut {
  proved require carving.waiting.has(child)
  claim every ending: Carving {
    if is_fair_ending(evening, carving, ending) and next_in(ending, carving).owner == child {
      next_in(ending, carving).to > result
    }
  } by {
    if is_fair_ending(evening, carving, ending) { next_slice_can_be_served(carving, ending) }
  }

  need = best_plate(evening, carving, child)
  widest_cut(evening.taste_of(child), evening.cake, carving.edge, need - 1)
}

// If the next slice went past this, a child who has been served would envy it.
fn farthest_unenvied(evening: Evening, carving: Carving) -> Int {
  claim every ending: Carving {
    if is_fair_ending(evening, carving, ending) and not carving.is_finished() {
      next_in(ending, carving).to <= result
    }
  }

  var farthest: Int = sliver_count
  for own in carving.slices {
    taste = evening.taste_of(own.owner)
    size = taste.size_of(evening.cake, own)
    prove every ending: Carving {
      if is_fair_ending(evening, carving, ending) and not carving.is_finished() {
        next_in(ending, carving).from == carving.edge
          and taste.size_of(evening.cake, next_in(ending, carving)) <= size
      }
    } by {
      next_slice_can_be_served(carving, ending)
    }

    farthest = min(farthest, widest_cut(taste, evening.cake, carving.edge, size))
  }

  farthest
}

// Whether the rest of the cake goes into that many pieces, with none bigger than `most`.
fn can_be_split(taste: Taste, cake: Cake, from: Cut, pieces: Size, most: Int) -> Bool {
  require pieces < child_count
  claim every ending: Carving {
    if ending.is_finished()
        and ending.slices[child_count - 1 - pieces].to <= from
        and every slice in ending.slices { taste.size_of(cake, slice) <= most } {
      result
    }
  }

  if pieces == 0 { return from == sliver_count }
  can_be_split(taste, cake, widest_cut(taste, cake, from, most), pieces - 1, most)
}

// Where the widest piece ends that starts at `from`, and is no bigger than `most`.
fn widest_cut(taste: Taste, cake: Cake, from: Cut, most: Int) -> Cut {
  claim from <= result and every to in from + 1..=result { taste.measure(cake[from..to]) <= most }
  claim every slice: Slice {
    if slice.from <= from and taste.size_of(cake, slice) <= most { slice.to <= result }
  }

  for to in from..sliver_count {
    if taste.measure(cake[from..to + 1]) > most {
      prove every slice: Slice {
        if slice.from <= from and slice.to > to { taste.size_of(cake, slice) > most }
      } by {
        more_cake_is_never_smaller(
          taste,
          cake[slice.from..slice.to],
          from - slice.from,
          to + 1 - slice.from,
        )
      }

      return to
    }
  }

  sliver_count
}
