// What the player's notes and guesses say about a slice that hasn't been cut yet. It gives away no
// taste and no tattler that they haven't learned, nor whether a guess is right.
import ./cake { sliver_count }
import ./cast { Child, children_where }
import ./envy { exposure_only_adds_envy, is_bound_to_envy, is_jealous, is_shortchanged }
import ./guesses { Guess, knowledge_of }
import ./patter { Patter }
import ./show { Show }
import ./supposing { is_bound_to_envy_by, is_shortchanged_by, plate_size_by }
import ./taste { Taste }

part forecast_spec, forecast_proofs

// The slice and its rivals, by the measure of the child who would get it.
pub data Scales {
  taste: Taste,
  slice: Size,
  // This is none if the child would believe that nothing is bigger.
  with_patter: Int?,
  best_plate: Size,
  left_over: Size,
}

pub data Forecast {
  scales: Scales?,
  // The sixth cut makes the last slice too, so this then has those who would envy that one.
  jealous: List<Child>,
  shortchanged: List<Child>,
  unknown: List<Child>,
  // All that's said of these children rests on a guess.
  guessed: List<Child>,
  // This is the child who'd be served, if the rest only holds so long as they aren't a tattler.
  suspect: Child? = none,
}

pub fn forecast(show: Show, guesses: [Guess], child: Child, cut: Int, patter: Patter) -> Forecast {
  // It tells what serving the slice will do, or in an ambush, what that would do with no tattling.
  // So it names nobody whose taste is unknown, and has scales just when the child's isn't.
  claim show.is_ambush(child)
    or result.is_whole_story(show.after_serving(child, cut, patter), guesses, child)
  claim result.is_whole_story(show.rehearse(child, cut, patter), guesses, child)

  // It never passes for certain when it isn't.
  claim if show.is_ambush(child) { result.suspect == child }
  claim every other: Child {
    if is_misjudged(show, guesses, other) { result.guessed.has(other) }
  }

  var expected = read_off(show.rehearse(child, cut, patter), guesses, child)
  if show.could_be_ambush(child) { expected.suspect = child }
  expected
}

// Reads a forecast off a show in which the slice has already been served.
fn read_off(after: Show, guesses: [Guess], child: Child) -> Forecast {
  claim every other: Child { result.follows_knowledge(after, guesses, other) }
  claim every other: Child { result.matches_true_feelings(after, guesses, other) }
  claim result.scales?.taste == knowledge_of(after.notebook, guesses, child).taste()
  claim if result.scales is some(found) { found.measure_correctly(after, child) }

  notebook = after.notebook
  known = knowledge_of(notebook, guesses, child)
  Forecast {
    scales: known.taste().map(taste => scales(after, child, taste)),
    jealous: children_where(other => {
      knowledge_of(notebook, guesses, other).taste() is some(taste)
        and is_bound_to_envy_by(after, taste, other)
    }),
    shortchanged: children_where(other => {
      knowledge_of(notebook, guesses, other).taste() is some(taste)
        and is_shortchanged_by(after, taste, other)
    }),
    unknown: children_where(other => knowledge_of(notebook, guesses, other) == :unknown),
    guessed: children_where(other => knowledge_of(notebook, guesses, other).is_guess()),
  }
}

fn scales(after: Show, child: Child, taste: Taste) -> Scales {
  claim result.taste == taste and result.measure_correctly(after, child)

  slice = plate_size_by(after, taste, child)
  Scales {
    taste,
    slice,
    with_patter: after.belief_of(child).tolerates(slice),
    best_plate: best_other_plate(after, taste, child),
    left_over: taste.measure(after.leftovers()),
  }
}

fn best_other_plate(show: Show, taste: Taste, child: Child) -> Size {
  claim is_best_other_plate(show, taste, child, result)

  rivals = children_where(other => other != child)
  rivals.map(rival => plate_size_by(show, taste, rival)).max() else 0
}
