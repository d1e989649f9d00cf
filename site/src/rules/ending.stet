// Whether a carving can still be finished fairly, with no patter. The search tries every child at
// every cut, and only turns back from a carving that no fair one begins with.
import ./cake { Cake, Cut, sliver_count }
import ./carving { Carving }
import ./evening { Evening }
import ./taste { Taste }

// Nobody finds another slice bigger than their own. A tie is a win.
pub spec fn is_fair(evening: Evening, carving: Carving) -> Bool {
  every own in carving.slices {
    every other in carving.slices {
      evening.taste_of(own.owner).size_of(evening.cake, other)
        <= evening.taste_of(own.owner).size_of(evening.cake, own)
    }
  }
}

pub spec fn is_fair_ending(evening: Evening, carving: Carving, ending: Carving) -> Bool {
  ending.is_finished() and ending.begins_with(carving) and is_fair(evening, ending)
}

pub fn can_end_fairly(evening: Evening, carving: Carving) -> Bool {
  claim result == any ending: Carving { is_fair_ending(evening, carving, ending) }

  // Every cake has its honest carving.
  if carving.slices.is_empty() { return true }
  if is_doomed(evening, carving) { return false }
  for child in carving.waiting {
    for cut in carving.nearest_cut()..=carving.farthest_cut() {
      var next = copy carving
      if next.serve(child, cut) and can_end_fairly(evening, next) { return true }
    }
  }

  carving.is_finished()
}

// Some child is jealous already, or is bound to be.
fn is_doomed(evening: Evening, carving: Carving) -> Bool {
  cake = evening.cake
  for own in reverse carving.slices {
    taste = evening.taste_of(own.owner)
    size = taste.size_of(cake, own)
    if carving.slices.any(other => taste.size_of(cake, other) > size) { return true }
  }

  for child in carving.waiting {
    taste = evening.taste_of(child)
    left = taste.measure(cake[carving.edge..])
    if carving.slices.any(other => taste.size_of(cake, other) > left) { return true }
  }

  carving.slices.any(own => {
    taste = evening.taste_of(own.owner)
    not can_be_split(taste, cake, carving.edge, carving.waiting.size, taste.size_of(cake, own))
  })
}

// Whether the rest of the cake goes into that many pieces, with none bigger than `most`.
fn can_be_split(taste: Taste, cake: Cake, from: Cut, pieces: Size, most: Int) -> Bool {
  if pieces == 0 { return from == sliver_count }
  can_be_split(taste, cake, widest_cut(taste, cake, from, most), pieces - 1, most)
}

// Where the widest piece ends that starts at `from`, and is no bigger than `most`.
fn widest_cut(taste: Taste, cake: Cake, from: Cut, most: Int) -> Cut {
  for to in from..sliver_count {
    if taste.measure(cake[from..to + 1]) > most { return to }
  }

  sliver_count
}
