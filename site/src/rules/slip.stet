// The slip is the first serving that put five stars out of reach.
import ./carving { Slice }
import ./cast { child_count }
import ./ending { can_end_fairly }
import ./show { Show }

// Its place is the number of slices that came before it.
pub data Slip { place: Int, slice: Slice, was_fib: Bool, left_no_fair_ending: Bool }

// Whether five stars can still be earned.
fn is_in_reach(show: Show) -> Bool {
  not show.has_fibbed() and can_end_fairly(show.evening, show.carving)
}

// This is none for a show that earned five stars.
pub fn slip_of(show: Show) -> Slip? {
  require show.is_over()

  if is_in_reach(show) { return none }

  // The fewer slices have been served, the longer the search, so this works back from the last.
  for place in reverse 0..child_count {
    if not is_in_reach(show.rewound(place)) { continue }
    slice = show.carving.slices[place]
    return Slip {
      place,
      slice,
      was_fib: show.patter_of(slice.owner) == :fib,
      left_no_fair_ending: not can_end_fairly(show.evening, show.carving.rewound(place + 1)),
    }
  }

  panic("five stars were never in reach")
}
