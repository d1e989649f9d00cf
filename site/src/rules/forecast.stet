// What the player's notes and guesses say about a slice that hasn't been cut yet. It gives away no
// taste and no tattler that they haven't learned, nor whether a guess is right.
import ./cake { sliver_count }
import ./cast { Child, children_where }
import ./envy { exposure_only_adds_envy, is_jealous, is_shortchanged }
import ./guesses { Guess, knowledge_of }
import ./patter { Patter }
import ./show { Show }
import ./supposing { envies_last_slice_by, is_jealous_by, is_shortchanged_by, plate_size_by }
import ./taste { Taste }

// The slice and its rivals, by the measure of the child who would get it.
pub data Scales {
  taste: Taste,
  slice: Size,
  // This is none if the child would believe that nothing is bigger.
  with_patter: Int?,
  best_plate: Size,
  left_over: Size,
}

pub data Forecast {
  scales: Scales?,
  // The sixth cut makes the last slice too, so this then has those who would envy that one.
  jealous: List<Child>,
  shortchanged: List<Child>,
  unknown: List<Child>,
  // All that's said of these children rests on a guess.
  guessed: List<Child>,
  // This is the child who'd be served, if the rest only holds so long as they aren't a tattler.
  suspect: Child? = none,
}

// The player goes by a taste that this child doesn't have.
spec fn is_misjudged(show: Show, guesses: [Guess], child: Child) -> Bool {
  knowledge_of(show.notebook, guesses, child) is :guessed(guess) and guess != show.evening.taste_of(child)
}

// By their true taste, the child is jealous, or is bound to be once the last slice is served.
spec fn is_bound_to_envy(show: Show, child: Child) -> Bool {
  if show.carving.waiting.size != 1 or not show.carving.has_served(child) {
    return is_jealous(show, child)
  }

  is_jealous(show, child) or envies_last_slice_by(show, show.evening.taste_of(child), child)
}

// Whether the forecast says all that's true of the show by the notes and guesses, and no more.
spec fn Forecast.describes(self, show: Show, guesses: [Guess], child: Child) -> Bool {
  opaque
  (every other: Child {
    @goes_by(show, guesses, other) and @is_right_about(show, guesses, other)
  })
    and @scales?.taste == knowledge_of(show.notebook, guesses, child).taste()
    and if @scales is some(found) { found.are_right(show, child) }
}

// A guess is taken at its word, right or wrong.
spec fn Forecast.goes_by(self, show: Show, guesses: [Guess], child: Child) -> Bool {
  supposed = knowledge_of(show.notebook, guesses, child).taste()
  @jealous.has(child)
      == (supposed is some(taste)
        and (is_jealous_by(show, taste, child) or envies_last_slice_by(show, taste, child)))
    and @shortchanged.has(child)
      == (supposed is some(taste) and is_shortchanged_by(show, taste, child))
    and @unknown.has(child) == (supposed is none)
    and @guessed.has(child) == knowledge_of(show.notebook, guesses, child).is_guess()
}

spec fn Forecast.is_right_about(self, show: Show, guesses: [Guess], child: Child) -> Bool {
  is_known = knowledge_of(show.notebook, guesses, child) != :unknown
  is_misjudged(show, guesses, child)
    or (@jealous.has(child) == (is_known and is_bound_to_envy(show, child))
      and @shortchanged.has(child) == (is_known and is_shortchanged(show, child)))
}

spec fn Scales.are_right(self, show: Show, child: Child) -> Bool {
  @slice == plate_size_by(show, @taste, child)
    and @with_patter == show.belief_of(child).tolerates(@slice)
    and is_best_other_plate(show, @taste, child, @best_plate)
    and @left_over == @taste.measure(show.evening.cake[show.carving.edge..])
}

spec fn is_best_other_plate(show: Show, taste: Taste, child: Child, size: Int) -> Bool {
  opaque
  (every rival: Child { rival == child or plate_size_by(show, taste, rival) <= size })
    and any rival: Child { rival != child and plate_size_by(show, taste, rival) == size }
}

pub fn forecast(show: Show, guesses: [Guess], child: Child, cut: Int, patter: Patter) -> Forecast {
  claim every named in result.jealous { knowledge_of(show.notebook, guesses, named) != :unknown }
  claim every named in result.shortchanged {
    knowledge_of(show.notebook, guesses, named) != :unknown
  }

  claim result.scales?.taste == knowledge_of(show.notebook, guesses, child).taste()

  // It tells what serving the slice will do, or in an ambush, what that would do with no tattling.
  claim show.is_ambush(child)
    or result.describes(show.after_serving(child, cut, patter), guesses, child)
  claim result.describes(show.rehearse(child, cut, patter), guesses, child)

  // It never passes for certain when it isn't.
  claim if show.is_ambush(child) { result.suspect == child }
  claim every other: Child {
    if is_misjudged(show, guesses, other) { result.guessed.has(other) }
  }

  var foreseen = describe(show.rehearse(child, cut, patter), guesses, child)
  if show.could_be_ambush(child) { foreseen.suspect = child }
  foreseen
}

fn describe(after: Show, guesses: [Guess], child: Child) -> Forecast {
  claim every other: Child { result.goes_by(after, guesses, other) }
  claim every other: Child { result.is_right_about(after, guesses, other) }
  claim result.scales?.taste == knowledge_of(after.notebook, guesses, child).taste()
  claim if result.scales is some(found) { found.are_right(after, child) }

  notebook = after.notebook
  Forecast {
    scales: knowledge_of(notebook, guesses, child).taste().map(taste => scales(after, child, taste)),
    jealous: children_where(other => {
      knowledge_of(notebook, guesses, other).taste() is some(taste)
        and (is_jealous_by(after, taste, other) or envies_last_slice_by(after, taste, other))
    }),
    shortchanged: children_where(other => {
      knowledge_of(notebook, guesses, other).taste() is some(taste)
        and is_shortchanged_by(after, taste, other)
    }),
    unknown: children_where(other => knowledge_of(notebook, guesses, other) == :unknown),
    guessed: children_where(other => knowledge_of(notebook, guesses, other).is_guess()),
  }
}

fn scales(after: Show, child: Child, taste: Taste) -> Scales {
  claim result.taste == taste and result.are_right(after, child)

  slice = plate_size_by(after, taste, child)
  Scales {
    taste,
    slice,
    with_patter: after.belief_of(child).tolerates(slice),
    best_plate: best_other_plate(after, taste, child),
    left_over: taste.measure(after.leftovers()),
  }
}

fn best_other_plate(show: Show, taste: Taste, child: Child) -> Size {
  claim is_best_other_plate(show, taste, child, result)

  rivals = children_where(other => other != child)
  rivals.map(rival => plate_size_by(show, taste, rival)).max() else 0
}

// Even in an ambush, only a wrong guess at that very child can give a false alarm.
pub proof fn warnings_come_true(
  show: Show,
  guesses: [Guess],
  child: Child,
  cut: Int,
  patter: Patter,
  named: Child,
) {
  require not is_misjudged(show, guesses, named)

  spec foreseen = forecast(show, guesses, child, cut, patter)
  spec served = show.after_serving(child, cut, patter)
  claim if foreseen.jealous.has(named) { is_bound_to_envy(served, named) }
  claim if foreseen.shortchanged.has(named) { is_shortchanged(served, named) }

  exposure_only_adds_envy(show.rehearse(child, cut, patter), served, named)
}

// The sixth cut settles the last slice too, so the ending holds no surprise for a child who has a
// plate, unless a later word weakens their patter. No later word can save one who is named.
pub proof fn sixth_warning_foretells_the_ending(
  show: Show,
  guesses: [Guess],
  child: Child,
  cut: Int,
  patter: Patter,
  last: Child,
  last_patter: Patter,
  named: Child,
) {
  require show.carving.waiting.size == 2 and show.carving.allows(child, cut)
  require show.carving.waiting.has(last) and last != child and last != named
  require knowledge_of(show.notebook, guesses, named).taste() == show.evening.taste_of(named)

  spec is_named = forecast(show, guesses, child, cut, patter).jealous.has(named)
  spec expected = show.rehearse(child, cut, patter)
  spec ending =
    show.after_serving(child, cut, patter).after_serving(last, sliver_count, last_patter)
  claim if is_named { is_jealous(ending, named) }
  claim if is_jealous(ending, named) {
    is_named or ending.belief_of(named) != expected.belief_of(named)
  }

  if forecast(show, guesses, child, cut, patter) returns foreseen
      and show.rehearse(child, cut, patter) returns rehearsed
      and show.after_serving(child, cut, patter) returns served
      and served.after_serving(last, sliver_count, last_patter) returns over {
    prove served.carving.waiting.size == 1 and served.carving.allows(last, sliver_count)
    prove served.carving.has_served(named)
    prove foreseen.is_right_about(rehearsed, guesses, named)
    warnings_come_true(show, guesses, child, cut, patter, named)
    last_slice_is_envied_as_foreseen(served, over, last, last_patter, named)
    prove every plate: Child {
      rehearsed.plate_size(named, plate) == served.plate_size(named, plate)
    }
  }
}

proof fn last_slice_is_envied_as_foreseen(
  show: Show,
  ending: Show,
  last: Child,
  patter: Patter,
  judge: Child,
) {
  require show.carving.allows(last, sliver_count) and show.carving.has_served(judge)
  require show.after_serving(last, sliver_count, patter) returns _
  require identical(ending, show.after_serving(last, sliver_count, patter))
  claim show.plate_size(judge, last) == 0
  claim ending.plate_size(judge, last) == show.evening.taste_of(judge).measure(show.leftovers())
  claim every plate: Child {
    plate == last or ending.plate_size(judge, plate) == show.plate_size(judge, plate)
  }

  claim Int(ending.belief_of(judge)) <= Int(show.belief_of(judge))
  claim if is_bound_to_envy(show, judge) { is_jealous(ending, judge) }
}

// The player can't tell these shows apart, though unlearned tastes and tattlers may differ.
spec fn look_alike(a: Show, b: Show) -> Bool {
  a.evening.cake == b.evening.cake
    and a.carving.slices == b.carving.slices
    and a.carving.edge == b.carving.edge
    and identical(a.notebook, b.notebook)
    and a.pitches == b.pitches
    and (a.exposure is none) == (b.exposure is none)
}

proof fn rehearsals_look_alike(a: Show, b: Show, child: Child, cut: Int, patter: Patter) {
  require look_alike(a, b)
  claim look_alike(a.rehearse(child, cut, patter), b.rehearse(child, cut, patter))
}

proof fn child_feels_alike(a: Show, b: Show, taste: Taste, child: Child) {
  require look_alike(a, b)
  claim a.belief_of(child) == b.belief_of(child)
  claim every plate: Child {
    plate_size_by(a, taste, plate) == plate_size_by(b, taste, plate)
  }

  claim is_jealous_by(a, taste, child) == is_jealous_by(b, taste, child)
  claim envies_last_slice_by(a, taste, child) == envies_last_slice_by(b, taste, child)
  claim is_shortchanged_by(a, taste, child) == is_shortchanged_by(b, taste, child)
}

proof fn scales_read_alike(a: Show, b: Show, child: Child, of_a: Scales, of_b: Scales) {
  require look_alike(a, b) and of_a.taste == of_b.taste
  require of_a.are_right(a, child) and of_b.are_right(b, child)
  claim of_a == of_b

  child_feels_alike(a, b, of_a.taste, child)
}

// Changing a taste or a tattler that the player hasn't learned makes no difference to a forecast,
// even if it makes a guess right or wrong.
pub proof fn forecast_gives_nothing_away(
  a: Show,
  b: Show,
  guesses: [Guess],
  child: Child,
  cut: Int,
  patter: Patter,
  named: Child,
) {
  require look_alike(a, b)

  spec for_a = forecast(a, guesses, child, cut, patter)
  spec for_b = forecast(b, guesses, child, cut, patter)
  claim for_a.jealous.has(named) == for_b.jealous.has(named)
  claim for_a.shortchanged.has(named) == for_b.shortchanged.has(named)
  claim for_a.unknown.has(named) == for_b.unknown.has(named)
  claim for_a.guessed.has(named) == for_b.guessed.has(named)
  claim for_a.scales == for_b.scales
  claim for_a.suspect == for_b.suspect

  after_a = a.rehearse(child, cut, patter)
  after_b = b.rehearse(child, cut, patter)
  rehearsals_look_alike(a, b, child, cut, patter)
  prove for_a.goes_by(after_a, guesses, named) and for_b.goes_by(after_b, guesses, named)
  if for_a.scales is some(scales_a) and for_b.scales is some(scales_b) {
    scales_read_alike(after_a, after_b, child, scales_a, scales_b)
  }

  if knowledge_of(after_a.notebook, guesses, named).taste() is some(taste) {
    child_feels_alike(after_a, after_b, taste, named)
  }
}
