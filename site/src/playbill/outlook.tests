test "the warning says that it rests on a guess just when it does, whatever else it says" {
  // Olga has a plate, and Mimi waits. Either may be guessed, and so may Pip, who is never named.
  guessed: List<Child> =
    each([], [Child.olga], [Child.mimi], [Child.pip], [Child.olga, :mimi, :pip])
  forecast = Forecast {
    scales: none,
    jealous: each([], [Child.olga]),
    shortchanged: each([], [Child.mimi]),
    unknown: each([], [Child.lofty, :presto]),
    guessed,
    suspect: each(none, Child.cinder),
  }

  named = forecast.jealous + forecast.shortchanged
  rests_on_guess = if named.is_empty() {
    not guessed.is_empty()
  } else {
    named.any(child => guessed.has(child))
  }

  words = warnings(forecast).join(" ")
  expect words.contains("if you’ve guessed right") == rests_on_guess
  expect words.contains("may repeat your fib") == (forecast.suspect is not none)
  expect words.contains("No trouble") == (named.is_empty() and forecast.suspect is none)
}
