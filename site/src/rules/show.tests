import ./house { house_evening }

// Serves two slivers with each pitch. The house's tattlers are Tuppence and Lofty.
fn show_with(pitches: [(Child, Patter)]) -> Show {
  var show = Show(house_evening)
  for (child, patter) in pitches { expect show.serve(child, show.carving.edge + 2, patter) }
  show
}

test "patter adds a quarter, a half or the whole, rounded down" {
  expect Belief.all.map(belief => belief.tolerates(7)) == [7, 8, 10, 14, none]
}

test "each secret cheapens the ones before it" {
  expect show_with([(:pip, :secret), (:olga, :praise)]).belief_of(:pip) == :twice_as_big
  expect show_with([(:pip, :secret), (:olga, :secret)]).belief_of(:pip) == :half_bigger
  expect show_with([(:pip, :secret), (:olga, :secret), (:mimi, :secret)]).belief_of(:pip)
    == :as_it_is
}

test "each fib wears the earlier ones thin, and leaves praise and secrets alone" {
  var show = show_with([(:lofty, :secret), (:tuppence, :praise)])
  dupes = [Child.pip, :olga, :mimi, :cinder]
  for i, belief in [Belief.unbeatable, :twice_as_big, :as_it_is, :as_it_is] {
    expect show.serve(dupes[i], show.carving.edge + 2, :fib)
    expect dupes[..i + 1].all(dupe => show.belief_of(dupe) == belief)
    expect (show.belief_of(:lofty), show.belief_of(:tuppence)) == (:twice_as_big, :quarter_bigger)
  }
}

test "secrets don't wear a fib thin" {
  expect show_with([(:pip, :fib), (:olga, :secret), (:mimi, :secret)]).belief_of(:pip)
    == :unbeatable
}

test "a worn-out fib is still repeated" {
  show = show_with([(:pip, :fib), (:olga, :fib), (:mimi, :fib), (:lofty, :praise)])
  expect show.exposure == Exposure { tattler: :lofty, dupe: :mimi }
  expect show.belief_of(:lofty) == :as_it_is
}

test "a later tattler repeats the latest fib, and that spoils all patter" {
  var show = show_with([(:pip, :praise), (:olga, :fib), (:mimi, :fib)])
  expect (show.belief_of(:pip), show.belief_of(:olga)) == (:quarter_bigger, :twice_as_big)
  expect show.serve(:lofty, 9, :fib) and show.serve(:tuppence, 11, :secret)
  expect show.exposure == Exposure { tattler: :lofty, dupe: :mimi }
  expect Child.all.all(child => show.belief_of(child) == :as_it_is)
}

test "a tattler who has cake has a full mouth" {
  show = show_with([(:lofty, :praise), (:tuppence, :fib), (:olga, :fib), (:pip, :praise)])
  expect show.exposure is none and show.belief_of(:tuppence) == :twice_as_big
}

test "all seven tastes can be learned before the first cut" {
  var show = Show(house_evening)
  for child in Child.all {
    expect show.notebook.taste_of(child) is none
    expect show.ask(child, :taste)
  }

  learned = Child.all.filter_map(child => show.notebook.taste_of(child))
  expect learned == [:weight, :cherries, :candles, :elephant, :width, :stars, :length]
}

test "a child takes one question, and none once they have cake" {
  var show = show_with([(:pip, :praise)])
  expect not show.ask(:pip, :taste)
  expect show.ask(:olga, :spot) and not show.ask(:olga, :taste)
  expect show.notebook.spot_of(:olga) == 12 and show.notebook.taste_of(:olga) is none
}

test "two questions find both tattlers" {
  var show = Show(house_evening)
  expect show.ask(:olga, :tattler) and show.ask(:pip, :tattler)
  expect Child.all.filter(child => show.notebook.knows_tattler(child)) == [:tuppence, :lofty]
}

test "a third question about tattlers accuses nobody new" {
  var show = Show(house_evening)
  for child in [Child.olga, :pip, :mimi] { expect show.ask(child, :tattler) }
  expect show.notebook.latest_answer(:mimi) == :tattler(:tuppence)
}

test "an encore keeps the notes and nothing else" {
  var show = show_with([(:pip, :fib), (:lofty, :praise)])
  expect show.ask(:olga, :spot)
  show = show.encore()
  expect show.carving == Carving() and show.exposure is none and not show.has_fibbed()
  expect show.notebook.spot_of(:olga) == 12 and show.notebook.latest_answer(:olga) is none
  expect show.ask(:olga, :taste)
}

test "in an encore, a child's reply is to the new question, and both notes stand" {
  var show = Show(house_evening)
  expect show.ask(:olga, :spot) and show.ask(:pip, :tattler)
  show = show.encore()
  expect show.ask(:olga, :taste) and show.ask(:pip, :tattler)
  expect show.notebook.latest_answer(:olga) == :taste(:weight)
  expect show.notebook.latest_answer(:pip) == :tattler(:lofty)
  expect show.notebook.spot_of(:olga) == 12 and show.notebook.knows_tattler(:tuppence)
}
