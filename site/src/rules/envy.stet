// The tightropes. This file keeps the rule that every rope follows from a child's taste.
import ./carving { slices_make_one_cake }
import ./cast { Child }
import ./show { Show }

pub const taut = 100

// A waiting child's plate is empty, so they covet any plate with something that they like on it.
// Their rope has some slack for as long as the cake on the stand could match that plate.
pub data Rope { child: Child, plate: Child, tension: Int }

pub fn Rope.is_taut(self) -> Bool { @tension == taut }

pub fn Rope.ends(self) -> (Child, Child) { (@child, @plate) }

// Whether the plate is bigger than the child's own, by the child's taste and with no patter.
pub fn is_truly_bigger(show: Show, child: Child, plate: Child) -> Bool {
  show.plate_size(child, plate) > show.plate_size(child, child)
}

pub fn covets(show: Show, child: Child, plate: Child) -> Bool {
  // Patter can hide envy, but can never cause it.
  claim if result { is_truly_bigger(show, child, plate) }
  claim if show.belief_of(child) == :as_it_is { result == is_truly_bigger(show, child, plate) }

  // Nothing is hidden from a child who is still waiting, or from anyone once a fib is exposed.
  claim if show.exposure is not none or not show.carving.has_served(child) {
    result == is_truly_bigger(show, child, plate)
  }

  // Patter hides a plate just when it closes the gap.
  claim result
    == (show.belief_of(child).tolerates(show.plate_size(child, child)) is some(most)
      and show.plate_size(child, plate) > most)

  // It takes a fib to hide a plate that's more than twice as big.
  claim if show.plate_size(child, plate) > 2 * show.plate_size(child, child) {
    result or show.has_fibbed()
  }

  limit = show.belief_of(child).tolerates(show.plate_size(child, child)) else return false
  show.plate_size(child, plate) > limit
}

pub fn ropes(show: Show) -> List<Rope> {
  claim every rope in result { covets(show, rope.child, rope.plate) }
  claim every child in Child.all {
    every plate in Child.all {
      if covets(show, child, plate) { result.has(rope_between(show, child, plate)) }
    }
  }

  Child.all.flat_map(child => ropes_from(show, child))
}

pub fn ropes_from(show: Show, child: Child) -> List<Rope> {
  claim every rope in result { covets(show, rope.child, rope.plate) }
  claim every plate in Child.all {
    if covets(show, child, plate) { result.has(rope_between(show, child, plate)) }
  }

  coveted = Child.all.filter(plate => covets(show, child, plate))
  coveted.map(plate => rope_between(show, child, plate))
}

pub fn snapped_ropes(before: Show, after: Show) -> List<Rope> {
  ropes(before).filter(rope => not covets(after, rope.child, rope.plate))
}

fn rope_between(show: Show, child: Child, plate: Child) -> Rope {
  Rope { child, plate, tension: tension(show, child, plate) }
}

fn tension(show: Show, child: Child, plate: Child) -> Int {
  wanted = show.plate_size(child, plate)
  left = show.evening.taste_of(child).measure(show.leftovers())
  if show.carving.has_served(child) or wanted > left { return taut }
  wanted * taut / (left + 1)
}

// A child is jealous if they have a slice, and would rather have another.
pub fn is_jealous(show: Show, child: Child) -> Bool {
  show.carving.has_served(child) and Child.all.any(plate => covets(show, child, plate))
}

// A child is shortchanged if they're waiting, and all that's left couldn't match some plate.
pub fn is_shortchanged(show: Show, child: Child) -> Bool {
  not show.carving.has_served(child) and ropes_from(show, child).any(rope => rope.is_taut())
}

pub fn jealous_children(show: Show) -> List<Child> {
  Child.all.filter(child => is_jealous(show, child))
}

// Whatever patter goes with it, the honest carving of any cake leaves no ropes.
pub proof fn honest_carving_leaves_no_envy(show: Show, child: Child, plate: Child) {
  require show.carving == show.evening.honest_carving
  claim not is_truly_bigger(show, child, plate) and not covets(show, child, plate)

  slices_make_one_cake(show.carving)
}
