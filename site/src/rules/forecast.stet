// What the player's notes say about a slice that hasn't been cut yet. It gives away no taste and no
// tattler that they haven't learned.
import ./cast { Child, children_where }
import ./envy { exposure_only_adds_envy, is_jealous, is_shortchanged }
import ./patter { Patter }
import ./show { Show }
import ./taste { Taste }

// The slice and its rivals, by the measure of the child who would get it.
pub data Scales {
  taste: Taste,
  slice: Size,
  // This is none if the child would believe that nothing is bigger.
  with_patter: Int?,
  best_plate: Size,
  left_over: Size,
}

pub data Forecast {
  scales: Scales?,
  jealous: List<Child>,
  shortchanged: List<Child>,
  unknown: List<Child>,
  // This is the child who'd be served, if the rest only holds so long as they aren't a tattler.
  suspect: Child? = none,
}

// Whether the forecast says all that's true of the show by the tastes in its notes, and no more.
spec fn Forecast.describes(self, show: Show, child: Child) -> Bool {
  opaque
  (every other: Child { @is_right_about(show, other) })
    and (@scales is none) == (show.notebook.taste_of(child) is none)
    and if @scales is some(told) { told.are_right(show, child) }
}

spec fn Forecast.is_right_about(self, show: Show, child: Child) -> Bool {
  is_known = show.notebook.taste_of(child) is not none
  @jealous.has(child) == (is_known and is_jealous(show, child))
    and @shortchanged.has(child) == (is_known and is_shortchanged(show, child))
    and @unknown.has(child) == not is_known
}

spec fn Scales.are_right(self, show: Show, child: Child) -> Bool {
  @taste == show.evening.taste_of(child)
    and @slice == show.plate_size(child, child)
    and @with_patter == show.belief_of(child).tolerates(@slice)
    and is_best_other_plate(show, child, @best_plate)
    and @left_over == @taste.measure(show.evening.cake[show.carving.edge..])
}

spec fn is_best_other_plate(show: Show, child: Child, size: Int) -> Bool {
  opaque
  (every rival: Child { rival == child or show.plate_size(child, rival) <= size })
    and any rival: Child { rival != child and show.plate_size(child, rival) == size }
}

pub fn forecast(show: Show, child: Child, cut: Int, patter: Patter) -> Forecast {
  claim every named in result.jealous { show.notebook.taste_of(named) is not none }
  claim every named in result.shortchanged { show.notebook.taste_of(named) is not none }
  claim (result.scales is none) == (show.notebook.taste_of(child) is none)

  // It tells what serving the slice will do, or in an ambush, what that would do with no tattling.
  claim show.is_ambush(child) or result.describes(show.after_serving(child, cut, patter), child)
  claim result.describes(show.rehearse(child, cut, patter), child)

  // It never passes for certain when it isn't.
  claim if show.is_ambush(child) { result.suspect == child }

  var told = describe(show.rehearse(child, cut, patter), child)
  if show.could_be_ambush(child) { told.suspect = child }
  told
}

fn describe(after: Show, child: Child) -> Forecast {
  claim every other: Child { result.is_right_about(after, other) }
  claim (result.scales is none) == (after.notebook.taste_of(child) is none)
  claim if result.scales is some(told) { told.are_right(after, child) }

  known = children_where(other => after.notebook.taste_of(other) is not none)
  Forecast {
    scales: after.notebook.taste_of(child).map(taste => scales(after, child, taste)),
    jealous: children_where(other => known.has(other) and is_jealous(after, other)),
    shortchanged: children_where(other => known.has(other) and is_shortchanged(after, other)),
    unknown: children_where(other => not known.has(other)),
  }
}

fn scales(after: Show, child: Child, taste: Taste) -> Scales {
  proved require taste == after.evening.taste_of(child)
  claim result.are_right(after, child)

  slice = after.plate_size(child, child)
  Scales {
    taste,
    slice,
    with_patter: after.belief_of(child).tolerates(slice),
    best_plate: best_other_plate(after, child),
    left_over: taste.measure(after.leftovers()),
  }
}

fn best_other_plate(show: Show, child: Child) -> Size {
  claim is_best_other_plate(show, child, result)

  rivals = children_where(other => other != child)
  rivals.map(rival => show.plate_size(child, rival)).max() else 0
}

// Even in an ambush, there's no false alarm.
pub proof fn warnings_come_true(show: Show, child: Child, cut: Int, patter: Patter, named: Child) {
  spec told = forecast(show, child, cut, patter)
  spec served = show.after_serving(child, cut, patter)
  claim if told.jealous.has(named) { is_jealous(served, named) }
  claim if told.shortchanged.has(named) { is_shortchanged(served, named) }

  exposure_only_adds_envy(show.rehearse(child, cut, patter), served, named)
}

// The player can't tell these shows apart, though unlearned tastes and tattlers may differ.
spec fn look_alike(a: Show, b: Show) -> Bool {
  a.evening.cake == b.evening.cake
    and a.carving.slices == b.carving.slices
    and a.carving.edge == b.carving.edge
    and identical(a.notebook, b.notebook)
    and a.pitches == b.pitches
    and (a.exposure is none) == (b.exposure is none)
}

proof fn rehearsals_look_alike(a: Show, b: Show, child: Child, cut: Int, patter: Patter) {
  require look_alike(a, b)
  claim look_alike(a.rehearse(child, cut, patter), b.rehearse(child, cut, patter))
}

proof fn known_child_feels_alike(a: Show, b: Show, child: Child) {
  require look_alike(a, b) and a.notebook.taste_of(child) is not none
  claim a.evening.taste_of(child) == b.evening.taste_of(child)
  claim a.belief_of(child) == b.belief_of(child)
  claim every plate: Child { a.plate_size(child, plate) == b.plate_size(child, plate) }
  claim is_jealous(a, child) == is_jealous(b, child)
  claim is_shortchanged(a, child) == is_shortchanged(b, child)
}

proof fn scales_read_alike(a: Show, b: Show, child: Child, of_a: Scales, of_b: Scales) {
  require look_alike(a, b) and a.notebook.taste_of(child) is not none
  require of_a.are_right(a, child) and of_b.are_right(b, child)
  claim of_a == of_b

  known_child_feels_alike(a, b, child)
}

// Changing a taste or a tattler that the player hasn't learned makes no difference to a forecast.
pub proof fn forecast_gives_nothing_away(
  a: Show,
  b: Show,
  child: Child,
  cut: Int,
  patter: Patter,
  named: Child,
) {
  require look_alike(a, b)

  spec told_a = forecast(a, child, cut, patter)
  spec told_b = forecast(b, child, cut, patter)
  claim told_a.jealous.has(named) == told_b.jealous.has(named)
  claim told_a.shortchanged.has(named) == told_b.shortchanged.has(named)
  claim told_a.scales == told_b.scales
  claim told_a.suspect == told_b.suspect

  after_a = a.rehearse(child, cut, patter)
  after_b = b.rehearse(child, cut, patter)
  rehearsals_look_alike(a, b, child, cut, patter)
  prove told_a.is_right_about(after_a, named) and told_b.is_right_about(after_b, named)
  if told_a.scales is some(scales_a) and told_b.scales is some(scales_b) {
    scales_read_alike(after_a, after_b, child, scales_a, scales_b)
  }

  if after_a.notebook.taste_of(named) is not none {
    known_child_feels_alike(after_a, after_b, named)
  }
}
