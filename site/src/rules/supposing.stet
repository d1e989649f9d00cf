// How a child would feel if they had a given taste. The code here never looks at their true one,
// so it can't tell the player whether a guess is right.
import ./cast { Child }
import ./envy { is_bound_to_envy, is_shortchanged }
import ./hope { hope }
import ./show { Show }
import ./taste { Taste }

// A plate is empty until its child is served.
pub fn plate_size_by(show: Show, taste: Taste, plate: Child) -> Size {
  claim every judge: Child {
    if taste == show.evening.taste_of(judge) { result == show.plate_size(judge, plate) }
  }

  slice = show.carving.slice_of(plate) else return 0
  taste.size_of(show.evening.cake, slice)
}

// Whether a child who has a plate would envy another, by the patter as it stands. Once only one
// child waits, what's on the stand is their slice, so that counts as a plate.
pub fn is_bound_to_envy_by(show: Show, taste: Taste, child: Child) -> Bool {
  claim if taste == show.evening.taste_of(child) { result == is_bound_to_envy(show, child) }

  if not show.carving.has_served(child) { return false }
  limit = show.belief_of(child).tolerates(plate_size_by(show, taste, child)) else return false
  Child.all.any(plate => plate_size_by(show, taste, plate) > limit)
    or (show.carving.waiting.size == 1 and taste.measure(show.leftovers()) > limit)
}

pub fn is_shortchanged_by(show: Show, taste: Taste, child: Child) -> Bool {
  claim if taste == show.evening.taste_of(child) { result == is_shortchanged(show, child) }

  if show.carving.has_served(child) { return false }
  best = hope(taste, show.evening.cake, show.carving)
  Child.all.any(plate => plate_size_by(show, taste, plate) > best)
}
