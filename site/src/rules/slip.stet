// The slip is the first serving that put five stars out of reach.
import ./billing { billing_of }
import ./carving { Carving, Slice }
import ./cast { Child, child_count }
import ./ending {
  a_whole_cake_has_a_fair_ending, can_end_fairly, has_fair_ending, is_fair, is_fair_ending,
}
import ./envy { is_truly_bigger }
import ./show { Pitch, Show }

// Its place is the number of slices that came before it.
pub data Slip { place: Int, slice: Slice, was_fib: Bool, left_no_fair_ending: Bool }

spec fn could_be_flawless(show: Show) -> Bool {
  not show.has_fibbed() and has_fair_ending(show.evening, show.carving)
}

// Whether five stars can still be earned.
fn is_in_reach(show: Show) -> Bool {
  claim result == could_be_flawless(show)

  not show.has_fibbed() and can_end_fairly(show.evening, show.carving)
}

// This is none for a show that earned five stars.
pub fn slip_of(show: Show) -> Slip? {
  require show.is_over()
  claim (result is none) == could_be_flawless(show)
  claim if result is some(slip) {
    0 <= slip.place < child_count
      and slip.slice == show.carving.slices[slip.place]
      and could_be_flawless(show.rewound(slip.place))
      and not could_be_flawless(show.rewound(slip.place + 1))
  }

  // It gives each reason that's true, and at least one is.
  claim if result is some(slip) {
    slip.was_fib == show.pitches.has(Pitch { child: slip.slice.owner, patter: :fib })
      and slip.left_no_fair_ending
        == not has_fair_ending(show.evening, show.rewound(slip.place + 1).carving)
      and (slip.was_fib or slip.left_no_fair_ending)
  }

  if is_in_reach(show) { return none }

  // The fewer slices have been served, the longer the search, so this works back from the last.
  var place = child_count - 1
  while place > 0 and not is_in_reach(show.rewound(place)) {
    invariant 0 <= place < child_count and not could_be_flawless(show.rewound(place + 1))

    place -= 1
  }

  proof a_whole_cake_has_a_fair_ending(show.evening, show.rewound(0).carving)
  slice = show.carving.slices[place]
  prove every child: Child {
    show.rewound(place + 1).carving.has_served(child)
      == (show.rewound(place).carving.has_served(child) or child == slice.owner)
  }

  Slip {
    place,
    slice,
    was_fib: show.patter_of(slice.owner) == :fib,
    left_no_fair_ending: not can_end_fairly(show.evening, show.rewound(place + 1).carving),
  }
}

// `later` is one way for the show to go on to its end.
spec fn is_played_out(show: Show, later: Show) -> Bool {
  later.is_over()
    and identical(later.evening, show.evening)
    and later.carving.begins_with(show.carving)
    and every pitch in show.pitches { later.pitches.has(pitch) }
}

proof fn five_stars_are_fair_and_true(show: Show) {
  require show.is_over()
  claim (billing_of(show).stars == 5)
    == (is_fair(show.evening, show.carving) and not show.has_fibbed())

  prove every own in show.carving.slices {
    every other in show.carving.slices {
      is_truly_bigger(show, own.owner, other.owner)
        == (show.evening.taste_of(own.owner).size_of(show.evening.cake, other)
          > show.evening.taste_of(own.owner).size_of(show.evening.cake, own))
    }
  }

  prove every child: Child {
    every plate: Child {
      if is_fair(show.evening, show.carving) { not is_truly_bigger(show, child, plate) }
    }
  } by {
    prove show.carving.slice_of(child) is some(own)
      and show.carving.slices.has(own)
      and own.owner == child
    prove show.carving.slice_of(plate) is some(other)
      and show.carving.slices.has(other)
      and other.owner == plate
  }
}

pub proof fn only_five_stars_have_no_slip(show: Show) {
  require show.is_over()
  claim (slip_of(show) is none) == (billing_of(show).stars == 5)

  five_stars_are_fair_and_true(show)
  prove if is_fair(show.evening, show.carving) {
    is_fair_ending(show.evening, show.carving, show.carving)
  }

  prove every ending: Carving {
    if is_fair_ending(show.evening, show.carving, ending) {
      ending.slices == show.carving.slices and is_fair(show.evening, show.carving)
    }
  }
}

// There's a way to cut the rest that earns five stars with any patter but a fib. That it can be
// served is `next_slice_can_be_served`.
pub proof fn five_stars_can_be_earned_before(show: Show, slip: Slip) {
  require show.is_over() and slip_of(show) == slip

  spec before = show.rewound(slip.place)
  claim not before.has_fibbed()
  claim any ending: Carving {
    ending.is_finished() and ending.begins_with(before.carving) and every later: Show {
      if identical(later.evening, show.evening)
          and identical(later.carving, ending)
          and not later.has_fibbed() {
        billing_of(later).stars == 5
      }
    }
  }

  prove every later: Show {
    if later.is_over() and is_fair(later.evening, later.carving) and not later.has_fibbed() {
      billing_of(later).stars == 5
    }
  } by {
    five_stars_are_fair_and_true(later)
  }
}

pub proof fn five_stars_are_lost_after(show: Show, slip: Slip, later: Show) {
  require show.is_over() and slip_of(show) == slip
  require is_played_out(show.rewound(slip.place + 1), later)
  claim billing_of(later).stars < 5

  five_stars_are_fair_and_true(later)
  prove not is_fair_ending(show.evening, show.rewound(slip.place + 1).carving, later.carving)
    or later.has_fibbed()
}
