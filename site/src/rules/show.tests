import ./house { house_evening }

// Serves two slivers with each pitch. The house's tattlers are Tuppence and Lofty.
fn show_with(pitches: [(Child, Patter)]) -> Show {
  var show = Show(house_evening)
  for (child, patter) in pitches { expect show.serve(child, show.carving.edge + 2, patter) }
  show
}

test "patter adds a quarter, a half or the whole, rounded down" {
  expect Belief.all.map(belief => belief.tolerates(7)) == [7, 8, 10, 14, none]
}

test "each secret cheapens the ones before it" {
  expect show_with([(:pip, :secret), (:olga, :praise)]).belief_of(:pip) == :twice_as_big
  expect show_with([(:pip, :secret), (:olga, :secret)]).belief_of(:pip) == :half_bigger
  expect show_with([(:pip, :secret), (:olga, :secret), (:mimi, :secret)]).belief_of(:pip)
    == :as_it_is
}

test "a later tattler repeats the latest fib, and that spoils all patter" {
  var show = show_with([(:pip, :praise), (:olga, :fib), (:mimi, :fib)])
  expect (show.belief_of(:pip), show.belief_of(:olga)) == (:quarter_bigger, :unbeatable)
  expect show.serve(:lofty, 9, :fib) and show.serve(:tuppence, 11, :secret)
  expect show.exposure == Exposure { tattler: :lofty, dupe: :mimi }
  expect Child.all.all(child => show.belief_of(child) == :as_it_is)
}

test "a tattler who has cake has a full mouth" {
  show = show_with([(:lofty, :praise), (:tuppence, :fib), (:olga, :fib), (:pip, :praise)])
  expect show.exposure is none and show.belief_of(:tuppence) == :unbeatable
}
