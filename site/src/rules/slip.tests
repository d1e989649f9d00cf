import random
import ./bakery { bake }
import ./billing { billing_of }
import ./cast { Child }
import ./house { honest_cuts, house_evening, served_in_order }
import ./patter { Patter }

// The slip's child and its two reasons.
fn slip_after(cuts: [Int], dupes: [Child]) -> (Child, Bool, Bool)? {
  show = served_in_order(cuts, patter: :fib, said_to: dupes)
  slip_of(show).map(slip => (slip.slice.owner, slip.was_fib, slip.left_no_fair_ending))
}

test "the slip is the first cut that left no fair ending" {
  expect slip_after([5, 9, 15, 19, 23, 29, 35], []) is none
  expect slip_after([5, 9, 13, 19, 23, 27, 35], []) == (:olga, false, true)
  expect slip_after([2, 8, 14, 17, 21, 30, 35], []) == (:cinder, false, true)
  expect slip_after([5, 11, 15, 19, 23, 27, 35], []) == (:lofty, false, true)
}

test "or it's the first fib, if that came no later" {
  expect slip_after(honest_cuts, [:olga, :cinder]) == (:olga, true, false)
  expect slip_after(honest_cuts, [:mimi]) == (:mimi, true, false)
  expect slip_after([5, 9, 15, 19, 23, 32, 35], [:mimi]) == (:cinder, false, true)
  expect slip_after([5, 9, 15, 19, 23, 32, 35], [:cinder]) == (:cinder, true, true)
  expect slip_after([5, 9, 15, 19, 23, 32, 35], [:pip]) == (:pip, true, false)
}

test "Olga served first at 5 is the slip, however the rest goes" (seed: Int) {
  set_time_limit(120s)
  var show = Show(house_evening), rng = random.new(seed)
  expect show.serve(:olga, 5, :praise)
  for child in rng.sample(Child.all[1..], 6) {
    cut = show.carving.within_swing(show.carving.edge + rng.below(10))
    expect show.serve(child, cut, Patter.all[rng.below(3)])
  }

  expect slip_of(show)?.place == 0
}

// Serves, with praise, the first slice that keeps five stars in reach.
fn serve_well(edit show: Show) {
  for child in copy show.carving.waiting {
    for cut in show.carving.nearest_cut()..=show.carving.farthest_cut() {
      if is_in_reach(show.after_serving(child, cut, :praise)) {
        expect show.serve(child, cut, :praise)
        return
      }
    }
  }

  panic("five stars are out of reach")
}

test "on any cake, going back gives the show as it was, and five stars can be played from there" (
  number: u8,
  seed: Int,
) {
  set_time_limit(120s)
  var show = Show(bake(number)), rng = random.new(seed), history = List<Show>()
  for place, slice in copy show.evening.honest_carving.slices {
    history.push(show)
    miss = if place >= 2 and rng.below(3) == 0 { rng.between(-2, 2) } else { 0 }
    patter = if place >= 2 and rng.below(8) == 0 { Patter.fib } else { Patter.all[rng.below(2)] }
    expect show.serve(slice.owner, show.carving.within_swing(slice.to + miss), patter)
  }

  expect (slip_of(show) is none) == (billing_of(show).stars == 5)
  slip = slip_of(show) else return
  var again = show.rewound(slip.place)
  then = history[slip.place]
  expect (again.carving, again.pitches, again.exposure) == (then.carving, then.pitches, none)
  while not again.is_over() { serve_well(edit again) }
  expect billing_of(again).stars == 5
}
