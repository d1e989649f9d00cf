// The tightropes. This file keeps the rule that every rope follows from a child's taste.
import ./cake { Cut }
import ./carving { slices_make_one_cake }
import ./cast { Child }
import ./evening { own_slice_is_biggest }
import ./hope { can_be_cut }
import ./show { Show }

pub const taut = 100

// A waiting child's plate is empty, so they covet any plate with something that they like on it.
// Their rope has some slack for as long as a slice that can still be cut could match that plate.
pub data Rope { child: Child, plate: Child, tension: Int }

pub fn Rope.is_taut(self) -> Bool { @tension == taut }

pub fn Rope.ends(self) -> (Child, Child) { (@child, @plate) }

// Whether the plate is bigger than the child's own, by the child's taste and with no patter.
pub fn is_truly_bigger(show: Show, child: Child, plate: Child) -> Bool {
  claim result == (show.size_as_served(child, plate) > show.size_as_served(child, child))

  // Nobody envies their own plate, or an empty one.
  claim if result { plate != child and show.carving.has_served(plate) }

  show.plate_size(child, plate) > show.plate_size(child, child)
}

pub fn covets(show: Show, child: Child, plate: Child) -> Bool {
  // Patter can hide envy, but can never cause it.
  claim if result { is_truly_bigger(show, child, plate) }
  claim if show.belief_of(child) == :as_it_is { result == is_truly_bigger(show, child, plate) }

  // Nothing is hidden from a child who is still waiting, or from anyone once a fib is exposed.
  claim if show.exposure is not none or not show.carving.has_served(child) {
    result == is_truly_bigger(show, child, plate)
  }

  // Patter hides a plate just when it closes the gap.
  claim result
    == (show.belief_of(child).tolerates(show.plate_size(child, child)) is some(most)
      and show.plate_size(child, plate) > most)

  // It takes a fib to hide a plate that's more than twice as big.
  claim if show.plate_size(child, plate) > 2 * show.plate_size(child, child) {
    result or show.has_fibbed()
  }

  // Nor does any fib do that, unless it leaves the slice seeming unbeatable.
  claim if show.plate_size(child, plate) > 2 * show.plate_size(child, child) {
    result or show.belief_of(child) == :unbeatable
  }

  limit = show.belief_of(child).tolerates(show.plate_size(child, child)) else return false
  show.plate_size(child, plate) > limit
}

// The child has their slice, or else the plate is bigger than any that they can hope for.
spec fn is_past_hope(show: Show, child: Child, plate: Child) -> Bool {
  show.carving.has_served(child) or show.hope_of(child) < show.plate_size(child, plate)
}

spec fn has_no_twins(strung: [Rope]) -> Bool {
  every later in 0..strung.size {
    every earlier in 0..later { strung[earlier].ends() != strung[later].ends() }
  }
}

pub fn ropes(show: Show) -> List<Rope> {
  claim has_no_twins(result)
  claim every rope in result { rope.is_taut() == is_past_hope(show, rope.child, rope.plate) }
  claim every rope in result { covets(show, rope.child, rope.plate) }
  claim every child in Child.all {
    every plate in Child.all {
      if covets(show, child, plate) { result.has(rope_between(show, child, plate)) }
    }
  }

  Child.all.flat_map(child => ropes_from(show, child))
}

pub fn ropes_from(show: Show, child: Child) -> List<Rope> {
  claim has_no_twins(result)
  claim every rope in result { rope.is_taut() == is_past_hope(show, rope.child, rope.plate) }
  claim every rope in result { rope.child == child and covets(show, rope.child, rope.plate) }
  claim every plate in Child.all {
    if covets(show, child, plate) { result.has(rope_between(show, child, plate)) }
  }

  coveted = Child.all.filter(plate => covets(show, child, plate))
  coveted.map(plate => rope_between(show, child, plate))
}

pub fn snapped_ropes(before: Show, after: Show) -> List<Rope> {
  claim every rope in result {
    covets(before, rope.child, rope.plate) and not covets(after, rope.child, rope.plate)
  }

  claim every rope in ropes(before) { covets(after, rope.child, rope.plate) or result.has(rope) }

  ropes(before).filter(rope => not covets(after, rope.child, rope.plate))
}

fn rope_between(show: Show, child: Child, plate: Child) -> Rope {
  claim result.child == child and result.plate == plate

  Rope { child, plate, tension: tension(show, child, plate) }
}

fn tension(show: Show, child: Child, plate: Child) -> Int {
  claim 0 <= result <= taut
  claim (result == taut) == is_past_hope(show, child, plate)

  if show.carving.has_served(child) { return taut }
  (wanted, hope) = (show.plate_size(child, plate), show.hope_of(child))
  if wanted > hope { return taut }
  wanted * taut / (hope + 1)
}

// A child is jealous if they have a slice, and would rather have another.
pub fn is_jealous(show: Show, child: Child) -> Bool {
  claim result
    == (show.carving.has_served(child) and any plate: Child { covets(show, child, plate) })

  show.carving.has_served(child) and Child.all.any(plate => covets(show, child, plate))
}

// Once only one child waits, what's on the stand is their slice. Only claims call this, so that
// they hold the warning to the child's true taste.
fn covets_leftovers(show: Show, child: Child) -> Bool {
  limit = show.belief_of(child).tolerates(show.plate_size(child, child)) else return false
  show.evening.taste_of(child).measure(show.leftovers()) > limit
}

// The child is jealous, or will be once the last slice is served.
pub spec fn is_bound_to_envy(show: Show, child: Child) -> Bool {
  if show.carving.waiting.size != 1 or not show.carving.has_served(child) {
    return is_jealous(show, child)
  }

  is_jealous(show, child) or covets_leftovers(show, child)
}

// A child is talked round if they'd be jealous but for the patter.
pub fn is_talked_round(show: Show, child: Child) -> Bool {
  show.carving.has_served(child)
    and not is_jealous(show, child)
    and Child.all.any(plate => is_truly_bigger(show, child, plate))
}

// A child is shortchanged if they're waiting, and some plate is beyond their hope.
pub fn is_shortchanged(show: Show, child: Child) -> Bool {
  claim result
    == (not show.carving.has_served(child)
      and any plate: Child { is_past_hope(show, child, plate) })

  // A plate that beats their hope isn't empty, so it has a rope.
  prove every plate: Child {
    if not show.carving.has_served(child) and is_past_hope(show, child, plate) {
      covets(show, child, plate) and ropes_from(show, child).has(rope_between(show, child, plate))
    }
  }

  not show.carving.has_served(child) and ropes_from(show, child).any(rope => rope.is_taut())
}

pub fn jealous_children(show: Show) -> List<Child> {
  Child.all.filter(child => is_jealous(show, child))
}

// A slack rope is never a false hope, and no child despairs while there's a slice that would do.
pub proof fn slack_means_a_slice_would_match(show: Show, rope: Rope) {
  require ropes(show).has(rope) and not show.carving.has_served(rope.child)

  spec taste = show.evening.taste_of(rope.child)
  claim (not rope.is_taut()) == any from: Cut {
    any to: Cut {
      can_be_cut(show.carving.edge, show.carving.waiting.size, from, to)
        and taste.measure(show.evening.cake[from..to])
          >= show.size_as_served(rope.child, rope.plate)
    }
  }
}

// If two shows differ at most in that a fib came out in the second, nobody is happier in that one.
pub proof fn exposure_only_adds_envy(quiet: Show, exposed: Show, child: Child) {
  require identical(quiet.evening, exposed.evening) and identical(quiet.carving, exposed.carving)
  require identical(quiet, exposed) or exposed.exposure is not none
  claim is_shortchanged(quiet, child) == is_shortchanged(exposed, child)
  claim if is_jealous(quiet, child) { is_jealous(exposed, child) }
  claim if is_bound_to_envy(quiet, child) { is_bound_to_envy(exposed, child) }
  claim if is_bound_to_envy(exposed, child) and quiet.belief_of(child) == exposed.belief_of(child) {
    is_bound_to_envy(quiet, child)
  }
}

// Whatever patter goes with it, the honest carving of any cake leaves no ropes.
pub proof fn honest_carving_leaves_no_envy(show: Show, child: Child, plate: Child) {
  require show.carving == show.evening.honest_carving
  claim not is_truly_bigger(show, child, plate) and not covets(show, child, plate)

  slices_make_one_cake(show.carving)

  // Each has a slice, and the evening's own claim compares the two.
  if show.carving.slice_of(child) is some(own) and show.carving.slice_of(plate) is some(other) {
    taste = show.evening.taste_of(child)
    prove show.evening.honest_carving.slices.has(own)
      and show.evening.honest_carving.slices.has(other)
    own_slice_is_biggest(show.evening, own, other)
    prove taste.size_of(show.evening.cake, other) <= taste.size_of(show.evening.cake, own)
  }
}
