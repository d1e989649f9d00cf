// The proofs that a forecast comes true, foretells the ending and gives nothing away.
part of forecast

// Even in an ambush, only a wrong guess at that very child can give a false alarm.
pub proof fn warnings_come_true(
  show: Show,
  guesses: [Guess],
  child: Child,
  cut: Int,
  patter: Patter,
  named: Child,
) {
  require not is_misjudged(show, guesses, named)

  spec expected = forecast(show, guesses, child, cut, patter)
  spec served = show.after_serving(child, cut, patter)
  claim if expected.jealous.has(named) { is_bound_to_envy(served, named) }
  claim if expected.shortchanged.has(named) { is_shortchanged(served, named) }

  if forecast(show, guesses, child, cut, patter) returns foreseen {
    rehearsed = show.rehearse(child, cut, patter)
    prove foreseen.matches_true_feelings(rehearsed, guesses, named)
    exposure_only_adds_envy(rehearsed, served, named)
  }
}

// The sixth cut settles the last slice too, so the ending holds no surprise for a child who has a
// plate, unless a later word weakens their patter. No later word can save one who is named.
pub proof fn sixth_warning_foretells_the_ending(
  show: Show,
  guesses: [Guess],
  child: Child,
  cut: Int,
  patter: Patter,
  last: Child,
  last_patter: Patter,
  named: Child,
) {
  require show.carving.waiting.size == 2 and show.carving.allows(child, cut)
  require show.carving.waiting.has(last) and last != child and last != named
  require knowledge_of(show.notebook, guesses, named).taste() == show.evening.taste_of(named)

  spec is_named = forecast(show, guesses, child, cut, patter).jealous.has(named)
  spec expected = show.rehearse(child, cut, patter)
  spec ending =
    show.after_serving(child, cut, patter).after_serving(last, sliver_count, last_patter)
  claim if is_named { is_jealous(ending, named) }
  claim if is_jealous(ending, named) {
    is_named or ending.belief_of(named) != expected.belief_of(named)
  }

  if forecast(show, guesses, child, cut, patter) returns foreseen
      and show.rehearse(child, cut, patter) returns rehearsed
      and show.after_serving(child, cut, patter) returns served
      and served.after_serving(last, sliver_count, last_patter) returns over {
    prove served.carving.waiting.size == 1 and served.carving.allows(last, sliver_count)
    prove served.carving.has_served(named)
    prove foreseen.matches_true_feelings(rehearsed, guesses, named)
    warnings_come_true(show, guesses, child, cut, patter, named)
    last_slice_is_envied_as_foreseen(served, over, last, last_patter, named)
    exposure_only_adds_envy(rehearsed, served, named)
    prove if over.belief_of(named) == rehearsed.belief_of(named) {
      served.belief_of(named) == rehearsed.belief_of(named)
    }
  }
}

proof fn last_slice_is_envied_as_foreseen(
  show: Show,
  ending: Show,
  last: Child,
  patter: Patter,
  judge: Child,
) {
  require show.carving.allows(last, sliver_count) and show.carving.has_served(judge)
  require show.after_serving(last, sliver_count, patter) returns _
  require identical(ending, show.after_serving(last, sliver_count, patter))
  claim show.plate_size(judge, last) == 0
  claim ending.plate_size(judge, last) == show.evening.taste_of(judge).measure(show.leftovers())
  claim every plate: Child {
    plate == last or ending.plate_size(judge, plate) == show.plate_size(judge, plate)
  }

  claim Int(ending.belief_of(judge)) <= Int(show.belief_of(judge))
  claim if is_bound_to_envy(show, judge) { is_jealous(ending, judge) }
  claim if is_jealous(ending, judge) and ending.belief_of(judge) == show.belief_of(judge) {
    is_bound_to_envy(show, judge)
  }
}

// The player can't tell these shows apart, though unlearned tastes and tattlers may differ.
spec fn look_alike(a: Show, b: Show) -> Bool {
  a.evening.cake == b.evening.cake
    and a.carving.slices == b.carving.slices
    and a.carving.edge == b.carving.edge
    and identical(a.notebook, b.notebook)
    and a.pitches == b.pitches
    and (a.exposure is none) == (b.exposure is none)
}

proof fn rehearsals_look_alike(a: Show, b: Show, child: Child, cut: Int, patter: Patter) {
  require look_alike(a, b)
  claim look_alike(a.rehearse(child, cut, patter), b.rehearse(child, cut, patter))
}

proof fn child_feels_alike(a: Show, b: Show, taste: Taste, child: Child) {
  require look_alike(a, b)
  claim a.belief_of(child) == b.belief_of(child)
  claim every plate: Child {
    plate_size_by(a, taste, plate) == plate_size_by(b, taste, plate)
  }

  claim is_bound_to_envy_by(a, taste, child) == is_bound_to_envy_by(b, taste, child)
  claim is_shortchanged_by(a, taste, child) == is_shortchanged_by(b, taste, child)
}

proof fn child_is_named_alike(
  a: Show,
  b: Show,
  guesses: [Guess],
  child: Child,
  of_a: Forecast,
  of_b: Forecast,
) {
  require look_alike(a, b)
  require of_a.follows_knowledge(a, guesses, child) and of_b.follows_knowledge(b, guesses, child)
  claim of_a.jealous.has(child) == of_b.jealous.has(child)
  claim of_a.shortchanged.has(child) == of_b.shortchanged.has(child)

  if knowledge_of(a.notebook, guesses, child).taste() is some(taste) {
    child_feels_alike(a, b, taste, child)
  }
}

proof fn scales_read_alike(a: Show, b: Show, child: Child, of_a: Scales, of_b: Scales) {
  require look_alike(a, b) and of_a.taste == of_b.taste
  require of_a.measure_correctly(a, child) and of_b.measure_correctly(b, child)
  claim of_a == of_b

  child_feels_alike(a, b, of_a.taste, child)
}

// Changing a taste or a tattler that the player hasn't learned makes no difference to a forecast,
// even if it makes a guess right or wrong.
pub proof fn forecast_gives_nothing_away(
  a: Show,
  b: Show,
  guesses: [Guess],
  child: Child,
  cut: Int,
  patter: Patter,
  named: Child,
) {
  require look_alike(a, b)

  spec for_a = forecast(a, guesses, child, cut, patter)
  spec for_b = forecast(b, guesses, child, cut, patter)
  claim for_a.jealous.has(named) == for_b.jealous.has(named)
  claim for_a.shortchanged.has(named) == for_b.shortchanged.has(named)
  claim for_a.unknown.has(named) == for_b.unknown.has(named)
  claim for_a.guessed.has(named) == for_b.guessed.has(named)
  claim for_a.scales == for_b.scales
  claim for_a.suspect == for_b.suspect

  after_a = a.rehearse(child, cut, patter)
  after_b = b.rehearse(child, cut, patter)
  rehearsals_look_alike(a, b, child, cut, patter)
  child_is_named_alike(after_a, after_b, guesses, named, for_a, for_b)
  if for_a.scales is some(scales_a) and for_b.scales is some(scales_b) {
    scales_read_alike(after_a, after_b, child, scales_a, scales_b)
  }
}
