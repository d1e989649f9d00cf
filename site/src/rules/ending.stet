// Whether a carving can still be finished fairly, with no patter. The search tries every child at
// every cut, and only turns back from a carving that no fair one begins with.
import ./cake { Cake, Cut, sliver_count }
import ./carving { Carving }
import ./cast { Child }
import ./evening { Evening }
import ./taste { Taste }

// Nobody finds another slice bigger than their own. A tie is a win.
pub spec fn is_fair(evening: Evening, carving: Carving) -> Bool {
  every own in carving.slices {
    every other in carving.slices {
      evening.taste_of(own.owner).size_of(evening.cake, other)
        <= evening.taste_of(own.owner).size_of(evening.cake, own)
    }
  }
}

pub spec fn is_fair_ending(evening: Evening, carving: Carving, ending: Carving) -> Bool {
  ending.is_finished() and ending.begins_with(carving) and is_fair(evening, ending)
}

pub fn can_end_fairly(evening: Evening, carving: Carving) -> Bool {
  claim result == any ending: Carving { is_fair_ending(evening, carving, ending) }

  // Every cake has its honest carving.
  if carving.slices.is_empty() { return true }
  if is_doomed(evening, carving) { return false }
  farthest = farthest_unenvied(evening, carving)
  for child in carving.waiting {
    need = best_plate(evening, carving, child)
    too_thin = widest_cut(evening.taste_of(child), evening.cake, carving.edge, need - 1)
    for cut in too_thin + 1..=farthest {
      var next = copy carving
      if next.serve(child, cut) and can_end_fairly(evening, next) { return true }
    }
  }

  carving.is_finished()
}

fn best_plate(evening: Evening, carving: Carving, judge: Child) -> Size {
  carving.slices.map(slice => evening.taste_of(judge).size_of(evening.cake, slice)).max() else 0
}

// Some child is jealous already, or is bound to be.
fn is_doomed(evening: Evening, carving: Carving) -> Bool {
  for child in carving.waiting {
    left = evening.taste_of(child).measure(evening.cake[carving.edge..])
    if best_plate(evening, carving, child) > left { return true }
  }

  for own in reverse carving.slices {
    taste = evening.taste_of(own.owner)
    size = taste.size_of(evening.cake, own)
    if best_plate(evening, carving, own.owner) > size { return true }
    if not can_be_split(taste, evening.cake, carving.edge, carving.waiting.size, size) {
      return true
    }
  }

  false
}

// If the next slice went past this, a child who has been served would envy it.
fn farthest_unenvied(evening: Evening, carving: Carving) -> Int {
  var farthest: Int = sliver_count
  for own in carving.slices {
    taste = evening.taste_of(own.owner)
    size = taste.size_of(evening.cake, own)
    farthest = min(farthest, widest_cut(taste, evening.cake, carving.edge, size))
  }

  farthest
}

// Whether the rest of the cake goes into that many pieces, with none bigger than `most`.
fn can_be_split(taste: Taste, cake: Cake, from: Cut, pieces: Size, most: Int) -> Bool {
  if pieces == 0 { return from == sliver_count }
  can_be_split(taste, cake, widest_cut(taste, cake, from, most), pieces - 1, most)
}

// Where the widest piece ends that starts at `from`, and is no bigger than `most`.
fn widest_cut(taste: Taste, cake: Cake, from: Cut, most: Int) -> Cut {
  for to in from..sliver_count {
    if taste.measure(cake[from..to + 1]) > most { return to }
  }

  sliver_count
}
